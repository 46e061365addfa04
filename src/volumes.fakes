// Returns a volume with tiles so small that a short log has several levels.
pub fn with_small_tiles(volume: Volume, tile_bits: Int) -> Volume {
  Volume { ..volume, tiers: [Candidates.new(volume.sequence, volume.smallest_share, tile_bits)] }
}

// Returns a shelf with tiles so small that a short log has several levels.
pub fn with_small_tiles(shelf: Shelf, tile_bits: Int) -> Shelf {
  slots = shelf.slots.map(slot => Slot {
    ..slot,
    volume: volumes.with_small_tiles(slot.volume, tile_bits),
  })

  Shelf { ..shelf, slots }
}

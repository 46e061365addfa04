// The lemmas for candidates.stet.

part of candidates

proof fn multiple_is_whole(count: Int, tile_size: Int, stretch_size: Int) {
  require count >= 0, tile_size >= 0, stretch_size > 0, tile_size % stretch_size == 0
  claim count * tile_size % stretch_size == 0
}

// The lemmas for candidates.stet.

part of candidates

proof fn tiles_are_whole(tile_bits: Int, stretch_bits: Int) {
  require 0 <= stretch_bits <= tile_bits
  claim (1 << tile_bits) % (1 << stretch_bits) == 0

  shift_of_sum(stretch_bits, tile_bits - stretch_bits)
}

proof fn multiple_is_whole(count: Int, tile_size: Int, stretch_size: Int) {
  require count >= 0, tile_size >= 0, stretch_size > 0, tile_size % stretch_size == 0
  claim count * tile_size % stretch_size == 0

  prove count * tile_size == count * (tile_size / stretch_size) * stretch_size
}

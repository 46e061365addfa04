// The lemmas for candidates.stet.

part of candidates

proof fn tiles_are_whole(tile_bits: Int, stretch_bits: Int) {
  require 0 <= stretch_bits <= tile_bits
  claim (1 << tile_bits) % (1 << stretch_bits) == 0

  shift_of_sum(stretch_bits, tile_bits - stretch_bits)
}

proof fn multiple_is_whole(count: Int, tile_size: Int, stretch_size: Int) {
  require count >= 0, tile_size >= 0, stretch_size > 0, tile_size % stretch_size == 0
  claim count * tile_size % stretch_size == 0

  prove count * tile_size == count * (tile_size / stretch_size) * stretch_size
}

pub proof fn reach_end(tier: Candidates, log: Sequence, to: Int) {
  require tier.are_for(log), to <= log.calls
  claim tier.reach(to)
}

proof fn nominees_are_known(by_block: [List<Id>], log: Sequence, tile_size: Int, cutoff: Int) {
  require are_level(by_block, log, tile_size, cutoff)
  claim columns.are_known(by_block, log.reasons.size)

  prove every index, ids in by_block {
    every id in ids { id < log.reasons.size }
  } by {
    prove are_nominees(ids, log, index * tile_size, (index + 2) * tile_size, cutoff)
    prove ids.count_of(id) > 0
  }
}

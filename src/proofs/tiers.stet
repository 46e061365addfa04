// The lemmas for tiers.stet.

part of tiers

pub proof fn half_tile_is_short(calls: Int, tile_bits: Int, share: Share) {
  require 0 <= tile_bits, 2 * calls <= 1 << tile_bits
  claim is_short(calls, share) or not is_fine_for(tile_bits, share)

  prove 2 * calls * share.part <= (1 << tile_bits) * share.part
}

pub proof fn shorter_is_short(calls: Int, more_calls: Int, share: Share) {
  require calls <= more_calls
  claim is_short(calls, share) or not is_short(more_calls, share)

  prove calls * share.part <= more_calls * share.part
}

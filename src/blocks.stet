// The overlapping blocks, and why one block's short list is enough for a period.
//
// Each level cuts the log into tiles, which are twice as long as those of the level below. A block
// is a tile and the one after it, so each block shares half of its calls with the next. A period is
// answered from a block that holds it and whose tile is less than twice its length.

must only panic explicitly

import ./share { Share }

// Has the calls from `index * tile_size` up to `(index + 2) * tile_size`, or to the end of the log.
pub data Block { level: Size, index: Size, tile_size: Int }

pub type TileBits = Int where 0 <= it <= 55

// Returns the smallest block that holds the calls `from..to`, if the lowest level's tiles have
// `1 << tile_bits`. It's none if they're too few for that level's lists to be relied on.
pub inline fn block_for(from: Size, to: Size, tile_bits: TileBits) -> Block? {
  claim (result is none) == (2 * (to - from) <= 1 << tile_bits)
  claim if result is some(block) { block.serves(from, to) }
  claim if result is some(block) { block.tile_size == 1 << (tile_bits + block.level) }
  claim if result is some(block) { block.level == 0 or to > block.tile_size }
  claim terminates

  if 2 * (to - from) <= 1 << tile_bits { return none }

  // The period spans at most three tiles of half its length or more. If it does, twice those will
  // do.
  short_bits = max((to - from - 1).bit_width() - 1, tile_bits)
  bits = short_bits + Int(((to - 1) >> short_bits) - (from >> short_bits) > 1)
  Block { level: bits - tile_bits, index: from >> bits, tile_size: 1 << bits }
}

pub spec fn Block.serves(self, from: Int, to: Int) -> Bool {
  @index * @tile_size <= from
    and to <= (@index + 2) * @tile_size
    and 0 < @tile_size < 2 * (to - from)
}

// A block lists the reasons that have more calls in it than this. Any period that the block serves
// is longer than half a tile, so a reason with fewer can't be above the share there.
pub fn listing_cutoff(tile_size: Size, smallest_share: Share) -> Size {
  claim result == listing_limit(tile_size, smallest_share)

  smallest_share.cutoff(tile_size / 2 + 1)
}

pub spec fn listing_limit(tile_size: Int, smallest_share: Share) -> Int {
  (tile_size / 2 + 1) * smallest_share.part / smallest_share.whole
}

// A block's list is long enough for any supported share of a period that it serves.
// `no_winner_is_unread` in proofs/verifying.stet goes on to prove that it has every winner.
pub proof fn cutoff_is_listed(
  block: Block,
  from: Int,
  to: Int,
  share: Share,
  smallest_share: Share,
) {
  require block.serves(from, to), share.is_at_least(smallest_share)
  claim (to - from) * share.part / share.whole >= listing_limit(block.tile_size, smallest_share)

  limit = listing_limit(block.tile_size, smallest_share)
  prove limit * smallest_share.whole <= (to - from) * smallest_share.part
}

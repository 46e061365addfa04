// Chooses the sets of lists that an index keeps, so that no long period is without one.

import ./blocks { TileBits }
import ./share { Share, one_in }

// These are the lowest tiles for the usual shares.
const usual_tile_bits = 14

// No period of up to so many calls has a list. It's searched, which works for any share.
pub const short_period = 8192

// Whether a period of so many calls may be searched without a list. At a tiny share, it has fewer
// than 512 calls for each reason that could be above it.
pub spec fn is_short(calls: Int, share: Share) -> Bool {
  calls <= 8192 or (256 * share.part < share.whole and calls * share.part < 512 * share.whole)
}

// Whether a tier has a list for each period that isn't short, at this share.
pub spec fn suits(tile_bits: Int, listed_share: Share, share: Share) -> Bool {
  share.is_at_least(listed_share) and is_fine_for(tile_bits, share)
}

// Returns the sizes and shares to keep lists for, so that any share from `smallest_share` up has
// them. A tile is far longer than its list, which keeps the lists smaller than the log. So a tiny
// share needs long tiles, and gets lists of its own in order not to slow down the usual shares.
pub fn tiers_for(
  smallest_share: Share,
  reason_count: Size,
  calls: Size,
) -> List<(TileBits, Share)> {
  claim every share: Share {
    if share.is_at_least(smallest_share) {
      is_short(calls, share) or any tier in result { suits(tier.0, tier.1, share) }
    }
  }

  var tiers = List<(TileBits, Share)>()
  for tile_bits in usual_tile_bits..56 {
    invariant every share: Share {
      is_fine_for(next_tier(tile_bits), share) or any tier in tiers { suits(tier.0, tier.1, share) }
    }

    prove every share: Share {
      is_fine_for(tile_bits, share) or not is_fine_for(next_tier(tile_bits), share)
    }

    tile_size = 1 << tile_bits
    if 2 * calls <= tile_size { return tiers }

    affordable = one_in(tile_size / 64)
    if not smallest_share.is_smaller_than(affordable) or reason_count <= tile_size / 128 {
      tiers.push((tile_bits, smallest_share))
      return tiers
    }

    if (tile_bits - usual_tile_bits) % 4 == 0 {
      tiers.push((tile_bits, affordable))
      prove every share: Share {
        share.is_at_least(affordable) or is_fine_for(tile_bits + 4, share)
      }
    }
  }

  tiers
}

// Whether tiles of this size are small enough for a share.
spec fn is_fine_for(tile_bits: Int, share: Share) -> Bool {
  tile_bits == usual_tile_bits
    or (tile_bits > usual_tile_bits
      and 256 * share.part < share.whole
      and (1 << tile_bits) * share.part < 1024 * share.whole)
}

// The next size, from this one on, that's sure to get a tier.
spec fn next_tier(tile_bits: Int) -> Int {
  usual_tile_bits + (tile_bits - usual_tile_bits + 3) / 4 * 4
}

import ./bytes_per
import ./samples { Mix }

// Returns the candidates that `verify` counts.
pub fn ids_above(tier: Candidates, block: Block, cutoff: Size) -> List<Id> {
  listing = tier.levels[block.level].lists.get(block.index)
  lists.entries_above(listing, cutoff).map(entry => entry.id)
}

test "each block has the reasons that are above its cutoff, or above a larger one" {
  // The last has tiles that are long enough to get an allowance.
  (size, tile_bits) =
    each((1, 3), (8, 3), (9, 3), (16, 3), (17, 3), (24, 3), (100, 3), (257, 3), (3000, 7))
  log = samples.log_of(each(Mix.all), size, 1)
  smallest = Share.percent(each(0, 20))
  stored = Sequence.new(log)
  tier = Candidates.new(stored, smallest, tile_bits)

  for level in 0..tier.levels.size {
    tile_size = 1 << (tile_bits + level)
    for index in 0..log.size.ceil_div(tile_size) {
      counts = samples.counts_of(log[index * tile_size..].first_items(2 * tile_size))
      lowest = blocks.listing_cutoff(tile_size, smallest)
      for cutoff in [0, lowest, lowest + 1, tile_size] {
        listed = ids_above(tier, Block { level, index, tile_size }, cutoff)
        wanted = counts.keys()
          .filter(reason => counts.get(reason) is some(count) and count > max(cutoff, lowest))
        expect listed.map(id => stored.reasons[id]).sorted() == wanted.sorted()
      }
    }
  }
}

test "the estimate has the size of a level" {
  expect bytes_per.level == bytes_per.measured<Level>()
}

import ./samples { Mix }

test "each block has the reasons that are above its cutoff, or above a larger one" {
  log = samples.log_of(each(Mix.all), each(1, 8, 9, 16, 17, 24, 100, 257), 1)
  smallest = Share.percent(each(0, 20))
  tree = Code.new(log)
  lists = Candidates.new(log, tree, smallest, 8)

  for level in 0..lists.levels.size {
    tile_size = 8 << level
    for index in 0..log.size.ceil_div(tile_size) {
      counts = samples.counts_of(log[index * tile_size..].first_items(2 * tile_size))
      lowest = blocks.listing_cutoff(tile_size, smallest)
      for cutoff in [0, lowest, lowest + 1, tile_size] {
        listed = lists.above(Block { level, index, tile_size }, cutoff)
        wanted = counts.keys()
          .filter(reason => counts.get(reason) is some(count) and count > max(cutoff, lowest))
        expect listed.map(leaf => tree.reasons[leaf]).sorted() == wanted.sorted()
      }
    }
  }
}

test "tiles grow with the longest list that a block could need" {
  expect tile_size_for(Share.percent(50), 1_000_000) == 1024
  expect tile_size_for(Share.percent(1), 1_000_000) == 4096
  expect tile_size_for(Share.percent(1), 100) == 1024
  expect tile_size_for(Share.percent(0), 1000) == 8192
}

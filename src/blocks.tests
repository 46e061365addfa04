test block_for {
  5, 5, 3    => none
  0, 4, 3    => none
  0, 5, 3    => Block { level: 0, index: 0, tile_size: 8 }
  8, 24, 3   => Block { level: 0, index: 1, tile_size: 8 }
  7, 17, 3   => Block { level: 1, index: 0, tile_size: 16 }
  24, 41, 3  => Block { level: 1, index: 1, tile_size: 16 }
  0, 1000, 3 => Block { level: 6, index: 0, tile_size: 512 }
}

test "a block lists what could be above the share in its shortest period" {
  // The shortest period has 51 calls, and 6 of those are above a tenth.
  expect listing_cutoff(100, Share.percent(10)) == 5
  expect listing_cutoff(100, Share.percent(0)) == 0
}

test "tiles grow with the longest list that a block could need" {
  (none_at_all, usual, half) = (Share.percent(0), Share.fraction(1, 256), Share.percent(50))
  expect tiers_for(half, 1_000_000, 10_000_000) == [(14, half)]
  expect tiers_for(Share.percent(1), 1_000_000, 10_000_000) == [(14, Share.percent(1))]
  expect tiers_for(none_at_all, 100, 10_000_000) == [(14, none_at_all)]
  expect tiers_for(none_at_all, 1000, 10_000_000) == [(14, usual), (17, none_at_all)]
  expect tiers_for(none_at_all, 1000, 60_000) == [(14, usual)]
  expect tiers_for(Share.fraction(1, 10_000), 1_000_000, 10_000_000)
    == [(14, usual), (18, Share.fraction(1, 4096)), (20, Share.fraction(1, 10_000))]
  expect tiers_for(half, 1000, 8192) == []
}

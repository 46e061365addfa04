test "a column that's been given up goes to the next reason" {
  (one, two) = (1 << 16, 2 << 16)
  var plan = Plan.new(9, 16)
  expect [plan.reserve(5, one), plan.reserve(6, one), plan.reserve(5, two)] == [0, 1, 0]
  plan.end_stretch()
  expect [plan.reserve(7, two), plan.reserve(6, two)] == [1, 2]
}

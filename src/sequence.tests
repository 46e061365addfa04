import random
import ./samples { Mix }

fn expect_counts(log: [Reason], tree: Code, stored: Sequence, from: Size, to: Size, cutoff: Size) {
  wanted = samples.counts_of(log[from..to])
    .filter_map((reason, count) => if count > cutoff { Tally { reason, count } } else { none })
    .sorted_by(tally => tally.reason)
  expect stored.search(tree, from, to, cutoff).sorted_by(tally => tally.reason) == wanted

  candidates = tree.reasons.filter(reason => reason % 3 != 0)
  verified = stored.verify(tree, tree.leaves_of(candidates), from, to, cutoff)
  expect verified.sorted_by(tally => tally.reason) == wanted.filter(tally => tally.reason % 3 != 0)
}

test "every range of a short log is counted exactly" (log: List<Reason>, cutoff: Digit) {
  tree = Code.new(log)
  stored = Sequence.new(log, tree)
  for from in 0..=log.size {
    for to in from..=log.size { expect_counts(log, tree, stored, from, to, cutoff) }
  }
}

test "a log of more than one batch is counted exactly" {
  log = samples.log_of(each(Mix.all), batch_size + 777, 1)
  tree = Code.new(log)
  stored = Sequence.new(log, tree)
  expect_counts(log, tree, stored, 0, log.size, 0)

  var rng = random.new(2)
  for _ in 0..10 {
    (from, to) = samples.range_in(log.size, edit rng)
    expect_counts(log, tree, stored, from, to, rng.below((to - from) / 20 + 1))
  }
}

test "a skewed log takes far less room than its codes would" {
  log = samples.log_of(:skewed, 100_000, 3)
  expect 8 * Sequence.new(log, Code.new(log)).size_in_bytes() < 7 * log.size
}

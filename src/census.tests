import random
import ./samples { Mix }

fn expect_counts(log: [Reason], stored: Sequence, census: Census, from: Size, to: Size) {
  wanted = samples.counts_of(log[from..to])
  for k in 0..stored.reasons.size by 1 + stored.reasons.size / 40 {
    (id, reason) = (Id(k), stored.reasons[k])
    expect census.id_of(stored, reason) == id
    count = wanted.get(reason) else 0
    for cutoff in [-1, count - 1] {
      expect census.count_above(stored, id, from, to, cutoff) == count
    }
  }
}

test "any reason is counted in every range of a short log" (log: List<Reason>, other: Reason) {
  stored = Sequence.new(log)
  census = Census.new(stored)
  expect (census.id_of(stored, other) is none) == not log.has(other)
  for from in 0..=log.size {
    for to in from..=log.size { expect_counts(log, stored, census, from, to) }
  }
}

test "any reason is counted over several sections, from their edges or between them" {
  log = samples.log_of(each(Mix.surges, Mix.runs, Mix.distinct), 3 * segment_size + each(0, 777), 1)
  stored = Sequence.new(log)
  census = Census.new(stored)
  var rng = random.new(1)
  for from in [0, segment_size, rng.below(2 * segment_size)] {
    for to in [2 * segment_size, log.size, rng.between(from, log.size)] {
      expect_counts(log, stored, census, from, to)
    }
  }
}

test "a reason isn't counted if the sections that a range touches have too few of its calls" {
  stored = Sequence.new(List.filled_by(4 * segment_size, i => Reason(i % 2)))
  (census, from) = (Census.new(stored), usual_size + 8)
  expect census.count_above(stored, 0, from, from + usual_size, usual_size) == 0
}

import random
import ./samples { Mix }

test "a column that's been given up goes to the next reason" {
  var plan = Plan.new(9)
  expect [plan.reserve(5, 1), plan.reserve(6, 1), plan.reserve(5, 2)] == [0, 1, 0]
  plan.end_stretch()
  expect [plan.reserve(7, 2), plan.reserve(6, 2)] == [1, 2]
}

test "a column counts its reason between any checkpoints for which it was reserved" {
  log = samples.log_of(each(Mix.all), each(1, 64, 65, 2 * 64 * batches + 70), 1)
  stored = Sequence.new(log)

  // A stretch has four steps of 16 calls.
  stretches = log.size.ceil_div(64)
  var rng = random.new(2), plan = Plan.new(stored.reasons.size)
  var reserved = List<(Id, Column, Int, Int)>()
  for stretch in 0..stretches {
    for _ in 0..rng.below(5) {
      id = Id(rng.below(min(stored.reasons.size, 30)))
      until = min(stretch + 1 + rng.below(6), stretches)
      reserved.push(
        (id, plan.reserve(id, until), 4 * stretch, min(4 * until, log.size.ceil_div(16)))
      )
    }

    plan.end_stretch()
  }

  ledger = Ledger.new(stored, plan, 4, 4)
  for (id, column, first, last) in reserved {
    for checkpoint in first..=last {
      expect ledger.at(checkpoint, column) - ledger.at(first, column)
        == log[16 * first..min(16 * checkpoint, log.size)].count(
          reason => reason == stored.reasons[id]
        )
    }
  }
}

test "a thinned ledger keeps the same counts, and the last" {
  log = samples.log_of(:skewed, each(1, 64, 65, 200), 1)
  var plan = Plan.new(1000)
  column = plan.reserve(0, 1)
  plan.end_stretch()
  thinned = Ledger.new(Sequence.new(log), plan, 2, 64).thinned(4)
  for checkpoint in 0..=log.size.ceil_div(16) {
    expect thinned.at(checkpoint, column)
      == log.first_items(16 * checkpoint).count(reason => reason == log[0])
  }
}

import random
import ./samples { Mix }

// Returns a plan with a few reservations from each stretch, and those: each one's id and column,
// and its first stretch and the one after its last.
fn any_plan(log: Sequence, stretch_bits: Int) -> (Plan, List<(Id, Column, Int, Int)>) {
  stretches = log.calls.ceil_div(1 << stretch_bits)
  var rng = random.new(2), plan = Plan.new(log.reasons.size, stretch_bits)
  var reserved = List<(Id, Column, Int, Int)>()
  for stretch in 0..stretches {
    for _ in 0..1 + rng.below(6) {
      id = Id(rng.below(min(log.reasons.size, 60)))
      until = min(stretch + 1 + rng.below(3), stretches)
      reserved.push((id, plan.reserve(id, until << stretch_bits), stretch, until))
    }

    plan.end_stretch()
  }

  (plan, reserved)
}

test "a column counts its reason over the stretches for which it was reserved" {
  (stretch_bits, step_bits) = each((16, some(10)), (16, none), (17, none))
  log = samples.log_of(:surges, each(1, segment_size, 4 * segment_size + 70), 1)
  stored = Sequence.new(log)
  (plan, reserved) = any_plan(stored, stretch_bits)
  ledger = Ledger.new(stored, plan, step_bits)
  for (id, column, first, until) in reserved {
    calls = log[first << stretch_bits..min(until << stretch_bits, log.size)]
    expect ledger.between(stored, id, column, first, until)
      == calls.count(reason => reason == stored.reasons[id])
  }
}

test "the steps bound a rare reason's count, and settle it exactly" {
  log = samples.log_of(each(Mix.all), segment_size + 3000, 1)
  stored = Sequence.new(log)
  (plan, reserved) = any_plan(stored, segment_bits)
  ledger = Ledger.new(stored, plan, each(3, 10))
  for (id, column, first, _) in reserved {
    from = first * segment_size
    var count = ledger.totals.at(first, column)
    for to in from + 1..=min(from + segment_size, log.size) {
      count += Int(log[to - 1] == stored.reasons[id])
      if to % 37 != 0 and to % segment_size > 1 and to != log.size { continue }

      end = stored.end_at(to)
      if end.digit_of(id) != segments.rare_digit { break }
      reading = ledger.reading(stored, end, proof_only(to), id, column)
      expect reading.least <= count <= reading.most
      expect ledger.settle(stored, end, proof_only(to), id, proof_only(column), reading) == count
    }
  }
}

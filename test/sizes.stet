// Checks the estimates of size against what logs and indexes hold.
import dominant { CallLog, Index, Reason, Share }
import random
import ./lib/memory { held_by }
import ./lib/odd

const odd_logs = 200

data WrongEstimate { what: Text, estimate: Int, held: Int }

fn check_estimate(what: Str, estimate: Int, held: Int) {
  if not (held <= estimate <= held + held / 4 + 4000) {
    fail WrongEstimate { what, estimate, held }
  }
}

fn times_from(first: Int, calls: Size) -> List<Moment> {
  List.filled_by(calls, call => Moment.from_seconds(first + call))
}

fn even_reasons(calls: Size, codes: Int, edit rng: random.Rng) -> List<Reason> {
  List.filled_by(calls, _ => Reason(rng.below(codes)))
}

fn check_even_log(calls: Size, codes: Int) {
  var rng = random.new(calls)
  reasons = even_reasons(calls, codes, edit rng)
  var log = CallLog.new(times_from(0, calls), reasons, Share.percent(1))
  var index = Index.new(reasons, Share.percent(1))
  for batches in 0..=30 {
    what = "{calls} calls with {codes} codes, after {batches} batches"
    check_estimate("a log of {what}", log.size_in_bytes(), held_by(log))
    check_estimate("an index of {what}", index.size_in_bytes(), held_by(index))

    batch = even_reasons(127, codes, edit rng)
    log.add(times_from(log.index.calls, batch.size), batch)
    index.add(batch)
  }
}

fn check_odd_log(seed: Int) {
  var rng = random.new(seed)
  calls = odd.any_scale(22, edit rng)
  times = odd.made_up_times(calls, edit rng)
  reasons = if seed % 4 == 0 {
    even_reasons(calls, 1 + odd.any_scale(20, edit rng), edit rng)
  } else {
    odd.made_up_reasons(calls, edit rng)
  }

  share = Share.fraction([0, 1, 10, 100, 100, 10_000][rng.below(6)], 10_000)
  built = CallLog.new(times, reasons, share)
  grown = odd.grown_log(times, reasons, share, edit rng)
  for log in [built, grown] {
    check_estimate("odd log {seed}", log.size_in_bytes(), held_by(log))
    check_estimate("odd index {seed}", log.index.size_in_bytes(), held_by(log.index))
  }
}

fn main() {
  for seed in 0..odd_logs { check_odd_log(seed) }
  for calls in [0, 5, 100, 20_000, 1_000_000] {
    for codes in [3, 1_000_000] { check_even_log(calls, codes) }
  }

  Console.print("each estimate covers what's held")
}

// Checks what logs and indexes hold against their estimates, and against the README's limit on what
// being able to grow adds.
import dominant { CallLog, Index, Reason, Share }
import random
import ../test/lib/memory { held_by }
import ../test/lib/odd { odd_reasons, odd_times }

const odd_logs = 200

data WrongEstimate { what: Text, estimate: Int, held: Int }
data GrewTooMuch { calls: Int, codes: Int, added: Int, limit: Int }

fn check_estimate(what: Str, estimate: Int, held: Int) {
  if not (held <= estimate <= held + held / 4 + 4000) {
    fail WrongEstimate { what, estimate, held }
  }
}

// `built` is what a log that was built at once holds.
fn check_growth(grown: CallLog, built: Int, codes: Int) {
  calls = grown.index.calls
  limit = min(14 * calls, calls + calls * codes / 2500) + 400 * codes + 10_000
  added = held_by(grown) - built
  if added > limit { fail GrewTooMuch { calls, codes, added, limit } }
}

fn times_from(first: Int, calls: Size) -> List<Moment> {
  List.filled_by(calls, call => Moment.from_seconds(first + call))
}

fn even_reasons(calls: Size, codes: Int, edit rng: random.Rng) -> List<Reason> {
  List.filled_by(calls, _ => Reason(rng.below(codes)))
}

fn check_even_log(calls: Size, codes: Int) {
  var rng = random.new(calls)
  reasons = even_reasons(calls, codes, edit rng)
  var log = CallLog.new(times_from(0, calls), reasons, Share.percent(1))
  var index = Index.new(reasons, Share.percent(1))
  for batches in 0..=30 {
    what = "{calls} calls with {codes} codes, after {batches} batches"
    check_estimate("a log of {what}", log.size_in_bytes(), held_by(log))
    check_estimate("an index of {what}", index.size_in_bytes(), held_by(index))

    batch = even_reasons(127, codes, edit rng)
    log.add(times_from(log.index.calls, batch.size), batch)
    index.add(batch)
  }
}

fn check_odd_log(seed: Int) {
  var rng = random.new(seed)
  calls = odd.any_scale(22, edit rng)
  times = odd_times(calls, edit rng)
  reasons = if seed % 4 == 0 {
    even_reasons(calls, 1 + odd.any_scale(20, edit rng), edit rng)
  } else {
    odd_reasons(calls, edit rng)
  }

  share = Share.fraction([0, 1, 10, 100, 100, 10_000][rng.below(6)], 10_000)
  built = CallLog.new(times, reasons, share)
  grown = odd.grown_log(times, reasons, share, edit rng)
  for log in [built, grown] {
    check_estimate("odd log {seed}", log.size_in_bytes(), held_by(log))
    check_estimate("odd index {seed}", log.index.size_in_bytes(), held_by(log.index))
  }

  check_growth(grown, held_by(built), Set.of(reasons).size)
}

// Growing adds the most where every code is in each part of the census, and a volume keeps calls
// that late ones have pushed into the next.
fn check_codes_in_turn(calls: Size, codes: Int) {
  in_turn = List.filled_by(calls, call => Reason(call % codes))
  var log = CallLog.new(times_from(0, calls), in_turn, Share.percent(1))
  for (first, size) in [(calls - calls / 16, 1), (calls, calls / 2), (2 * calls, calls / 3)] {
    log.add(times_from(first, size), in_turn[..size])
    (times, reasons) = log.all_calls()
    check_growth(log, held_by(CallLog.new(times, reasons, Share.percent(1))), codes)
    check_estimate("{calls} calls with {codes} codes in turn", log.size_in_bytes(), held_by(log))
  }
}

fn check_full_size(codes: Int) {
  var rng = random.new(codes)
  calls = 100_000_000
  var log =
    CallLog.new(times_from(0, calls), even_reasons(calls, codes, edit rng), Share.percent(1))
  built = held_by(log)
  for _ in 0..300 {
    log.add(times_from(log.index.calls, 127), even_reasons(127, codes, edit rng))
  }

  Console.print("with {codes} codes, {built} bytes grew to {held_by(log)}")
  check_growth(log, built, codes)
  check_estimate("a full-size log with {codes} codes", log.size_in_bytes(), held_by(log))
}

fn main() {
  for seed in 0..odd_logs { check_odd_log(seed) }
  for calls in [0, 5, 100, 20_000, 1_000_000] {
    for codes in [3, 1_000_000] { check_even_log(calls, codes) }
  }

  for codes in [33, 257, 1025, 8193, 32_768] {
    for calls in [4 * codes + 3, 169 * 32_768 + 5] { check_codes_in_turn(calls, codes) }
  }

  for codes in [10_000, 65_536] { check_full_size(codes) }
  Console.print("each estimate covers what's held, and no log grew too much")
}

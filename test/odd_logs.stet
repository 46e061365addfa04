// Compares the built package with a plain scan, on made-up logs of many shapes and sizes, both
// built at once and grown from batches. They're too long for the ordinary tests, which also run
// neither vectors nor cores. An argument gives another number of logs than 60.
import dominant { Answer, CallLog, NumberTooSmall, Reason, Share }
import random
import ./lib/odd { any_scale, grown_log, odd_reasons, odd_times }
import ./lib/plain

const questions_per_log = 150

data Mismatch { seed: Int, start: Moment, end: Moment, part: Int }
data MismatchByNumber { seed: Int, start: Moment, end: Moment, number: Int }
data WrongCalls { seed: Int }

// Positions that are round numbers are where pages, lines, segments and tiles meet.
fn time_near(times: [Moment], position: Size, edit rng: random.Rng) -> Moment {
  round = 1 << rng.below(19)
  chosen = if rng.chance(0.3) { position / round * round } else { position }
  times[min(chosen, times.size - 1)] + 1us * rng.between(-1, 1)
}

// `all` names every reason in the period, and the limit is in ten-thousandths.
fn is_right_by_number(
  log: CallLog,
  limit: Int,
  number: Int,
  start: Moment,
  end: Moment,
  all: Answer,
) -> Bool {
  is_too_small = all.calls > 8192 and number * 10_000 <= limit * all.calls
  answer = log.at_least(number, start, end) catch NumberTooSmall(_) { return is_too_small }
  not is_too_small and answer == plain.at_least(all, number)
}

fn check_log(seed: Int) {
  var rng = random.new(seed)
  calls = if seed % 4 == 0 {
    65_536 * (1 + rng.below(9))
  } else {
    1 + rng.below(1 << (12 + rng.below(9)))
  }

  (times, reasons) = (odd_times(calls, edit rng), odd_reasons(calls, edit rng))
  limit = [0, 1, 10, 100, 100, 1000][rng.below(6)]
  log = CallLog.new(times, reasons, Share.fraction(limit, 10_000))
  var batch_rng = random.new(~seed)
  grown = grown_log(times, reasons, Share.fraction(limit, 10_000), edit batch_rng)
  if log.all_calls() != (times, reasons) or grown.all_calls() != (times, reasons) {
    fail WrongCalls { seed }
  }

  for _ in 0..questions_per_log {
    length = rng.below((calls >> rng.below(12)) + 1)
    from = rng.below(calls - length + 1)
    (a, b) = (time_near(times, from, edit rng), time_near(times, from + length, edit rng))
    (start, end, part) = (min(a, b), max(a, b), limit + any_scale(11, edit rng))
    asked = Share.fraction(part, 10_000)
    wanted = plain.scan(times, reasons, part, 10_000, start, end)
    if log.above(asked, start, end) != wanted
        or grown.above(asked, start, end) != wanted
        or grown.index.above(asked, from, calls) != log.index.above(asked, from, calls) {
      fail Mismatch { seed, start, end, part }
    }

    // These are on both sides of some reason's own count, and of the limit.
    all = plain.scan(times, reasons, 0, 1, start, end)
    own_count = all.reasons.get(any_scale(8, edit batch_rng))?.count else 1
    at_limit = max(limit * all.calls / 10_000, 1)
    for number in [own_count, own_count + 1, at_limit, at_limit + 1] {
      if not is_right_by_number(log, limit, number, start, end, all)
          or not is_right_by_number(grown, limit, number, start, end, all) {
        fail MismatchByNumber { seed, start, end, number }
      }
    }
  }
}

fn main() {
  logs = if Env.args() is [word] { word.to_int() else panic("give a number of logs") } else { 60 }
  for seed in 0..logs { check_log(seed) }
  Console.print("{logs} logs agree with the plain scan")
}

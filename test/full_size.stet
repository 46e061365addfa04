// Builds a log of a hundred million calls over three years, checks its answers against a plain
// scan, and prints its size and speed. An argument gives another number of reasons than 1,000.
import dominant { CallLog, Reason, Share }
import random
import ./lib/plain
import ./lib/timing { timed, timed_build }

const calls = 100_000_000
const span = 3 * 365 * 24h
const timed_queries = 100_000
const checked_queries = 5

const periods: List<(Text, Duration)> = [
  ("a minute", 1m),
  ("an hour", 1h),
  ("a day", 24h),
  ("four weeks", 28 * 24h),
  ("a year", 365 * 24h),
  ("three years", span - 30 * 24h),
]

data Mismatch { start: Moment, end: Moment, percent: Int }

// A reason's share is about inversely proportional to its rank, as in Zipf's law. On top of that,
// one reason after another surges to a fifth of the calls, for anything from a moment to weeks.
fn surging_reasons(reason_count: Int, edit rng: random.Rng) -> List<Reason> {
  octaves = reason_count.bit_width()
  var surging = 0, left = 0
  List.filled_by(calls, _ => {
    if left == 0 {
      (surging, left) = (rng.below(reason_count), 1 + rng.below(1 << rng.below(23)))
    }

    left -= 1
    lowest = 1 << rng.below(octaves)
    rank = if rng.chance(0.2) { surging } else { (lowest + rng.below(lowest)) % reason_count }
    Reason.wrap(rank * 2_654_435_761)  // This scatters the codes over their whole range.
  })
}

// Times are in whole seconds, with about one call in each.
fn steady_times(edit rng: random.Rng) -> List<Moment> {
  micros_per_call = span.micros() / calls
  List.filled_by(calls, call => {
    Moment.from_seconds((call * micros_per_call + rng.below(micros_per_call)) / 1_000_000)
  })
}

// Returns the mean time of a query, in microseconds.
fn time_queries(log: CallLog, share: Share, starts: [Moment], length: Duration) -> Text {
  var named = 0
  took = timed(() => {
    for start in starts {
      named += log.above(share, start, start + length).reasons.size
    }
  })

  micros = took.float_seconds() * 1e6 / F64(starts.size)
  "{micros.to_fixed(2)} us for {(F64(named) / F64(starts.size)).to_fixed(1)} reasons"
}

fn main() {
  reason_count = if Env.args() is [word] {
    word.to_int() else panic("give a number of reasons")
  } else {
    1000
  }

  var rng = random.new(1)
  times = steady_times(edit rng)
  reasons = surging_reasons(reason_count, edit rng)
  log = timed_build(times, reasons)

  for (name, length) in periods {
    starts = List.filled_by(timed_queries, _ => Moment.from_ms(rng.below((span - length).ms())))
    scans = timed(() => {
      for round, start in starts[..checked_queries] {
        percent = 1 + 2 * round
        end = start + length
        if log.above(Share.percent(percent), start, end)
            != plain.scan(times, reasons, percent, 100, start, end) {
          fail Mismatch { start, end, percent }
        }
      }
    })

    scan_micros = scans.micros() / checked_queries
    at_1 = time_queries(log, Share.percent(1), starts, length)
    at_10 = time_queries(log, Share.percent(10), starts, length)
    Console.print("{name.pad_end(12)} 1%: {at_1}   10%: {at_10}   a scan: {scan_micros} us")
  }
}

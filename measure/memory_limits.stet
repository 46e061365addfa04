// Checks that a log can be built and grown under the memory limits that the README gives. The raw
// calls are made outside the limit.
import dominant { CallLog, Index, Reason, Share }
import random
import ../test/lib/memory { check_fits, held_by }
import ../test/lib/odd { odd_reasons, odd_times }
import ../test/lib/office { office_reasons, office_times }

const odd_logs = 8

// The README's limit for any build.
fn build_limit(held: Int, codes: Int) -> Int { 2 * held + 400 * codes + 80_000_000 }

// The first addition takes the census. A call from before the first then has the whole log built
// again, and the next addition takes a new census. The log itself is inside the limit.
fn check_growing(what: Str, log: CallLog, times: [Moment], codes: Int) {
  var grown = copy log
  grown.add(times.last_items(1), [7])
  check_fits("growing {what}", 12 * times.size + build_limit(held_by(grown), codes), () => {
    var own = copy log
    for time in [times[times.size - 1], times[0] - 1s, times[times.size - 1]] {
      own.add([time], [7])
    }

    own.index.calls
  })
}

fn check_full_log() {
  var rng = random.new(1)
  times = office_times(edit rng)
  reasons = office_reasons(times, edit rng)
  log = CallLog.new(times, reasons, Share.percent(1))
  check_fits("the full log", 2 * held_by(log), () => CallLog.new(times, reasons, Share.percent(1)))
  check_growing("the full log", log, times, office.reason_count)
}

// Most of these are long enough for what they hold to outweigh a build's scratch space.
fn check_odd_log(seed: Int) {
  var rng = random.new(seed)
  calls = 1 + rng.below(if seed % 4 == 3 { 2_000_000 } else { 60_000_000 })
  times = odd_times(calls, edit rng)
  reasons = if seed % 8 >= 6 {
    List.filled_by(calls, _ => Reason(rng.below(1_000_000)))
  } else {
    odd_reasons(calls, edit rng)
  }

  (share, codes) = (Share.fraction([100, 0, 10][seed % 3], 10_000), Set.of(reasons).size)
  log = CallLog.new(times, reasons, share)
  check_fits("log {seed}", build_limit(held_by(log), codes), () => {
    CallLog.new(times, reasons, share)
  })

  check_fits("index {seed}", build_limit(held_by(log.index), codes), () => {
    Index.new(reasons, share)
  })

  if seed % 2 == 1 { check_growing("log {seed}", log, times, codes) }
}

fn main() {
  for seed in 0..odd_logs { check_odd_log(seed) }
  check_full_log()
  Console.print("each build and addition finished within its limit")
}

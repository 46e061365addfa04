// Checks that a log can be built under the memory limits that the README gives. The raw calls are
// made outside the limit.
import dominant { CallLog, Index, Reason, Share }
import random
import ./lib/memory { check_fits, held_by }
import ./lib/odd
import ./lib/office

const odd_logs = 8

// The README's limit for any build.
fn build_limit(held: Int, codes: Int) -> Int { 2 * held + 400 * codes + 80_000_000 }

fn check_full_log() {
  var rng = random.new(1)
  times = office.made_up_times(edit rng)
  reasons = office.made_up_reasons(times, edit rng)
  log = CallLog.new(times, reasons, Share.percent(1))
  check_fits("the full log", 2 * held_by(log), () => CallLog.new(times, reasons, Share.percent(1)))
}

// Most of these are long enough for what they hold to outweigh a build's scratch space.
fn check_odd_log(seed: Int) {
  var rng = random.new(seed)
  calls = 1 + rng.below(if seed % 4 == 3 { 2_000_000 } else { 60_000_000 })
  times = odd.made_up_times(calls, edit rng)
  reasons = if seed % 8 >= 6 {
    List.filled_by(calls, _ => Reason(rng.below(1_000_000)))
  } else {
    odd.made_up_reasons(calls, edit rng)
  }

  (share, codes) = (Share.fraction([100, 0, 10][seed % 3], 10_000), Set.of(reasons).size)
  log = CallLog.new(times, reasons, share)
  check_fits("log {seed}", build_limit(held_by(log), codes), () => {
    CallLog.new(times, reasons, share)
  })

  check_fits("index {seed}", build_limit(held_by(log.index), codes), () => {
    Index.new(reasons, share)
  })
}

fn main() {
  for seed in 0..odd_logs { check_odd_log(seed) }
  check_full_log()
  Console.print("each build finished within its limit")
}

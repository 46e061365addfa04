// Checks that a log can be built under the memory limits that the README gives. The raw calls are
// made outside the limit.
import dominant { CallLog, Share }
import random
import ./lib/memory { check_fits, held_by }
import ./lib/office

fn check_full_log() {
  var rng = random.new(1)
  times = office.made_up_times(edit rng)
  reasons = office.made_up_reasons(times, edit rng)
  log = CallLog.new(times, reasons, Share.percent(1))
  check_fits("the full log", 2 * held_by(log), () => CallLog.new(times, reasons, Share.percent(1)))
}

fn main() {
  check_full_log()
  Console.print("each build finished within its limit")
}

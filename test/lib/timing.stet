// Reads the clock for the scripts.

import dominant { CallLog, Reason, Share }

pub fn timed<E>(work: fn() fails E) -> Duration fails E {
  began = Clock.monotonic()
  work()
  Clock.monotonic() - began
}

// Builds a log for 1%, and prints how long that took and its estimated size.
pub fn timed_build(times: [Moment], reasons: [Reason]) -> CallLog {
  var log = CallLog.new([], [], Share.percent(1))
  took = timed(() => { log = CallLog.new(times, reasons, Share.percent(1)) })
  (whole, index) = (log.size_in_bytes() / 1_000_000, log.index.size_in_bytes() / 1_000_000)
  Console.print("built in {took.ms()} ms")
  Console.print("{whole} MB, or {index} MB without the times")
  log
}

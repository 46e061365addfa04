// Makes up a year of calls, one every ten seconds, and asks what dominated a few periods.
import dominant { CallLog, Reason, Share }
import random
import time

// A reason's code is its position here. The codes after these are for rare reasons.
const names: List<Text> = ["Change of address", "Refund status", "Can't sign in"]
const change_of_address = 0
const refund_status = 1
const sign_in = 2

fn day(date: Str) -> Moment {
  time.parse("{date}T00:00:00Z") else panic("the demo's dates are valid")
}

fn made_up_log() -> CallLog {
  year = day("2026-01-01")
  tax_season = day("2026-04-01")
  outage = day("2026-09-14") + 9h
  var rng = random.new(1), times = List<Moment>(), reasons = List<Reason>()
  for call in 0..365 * 24 * 360 {
    now = year + 10s * call
    reason = if outage <= now < outage + 3h and rng.chance(0.8) {
      sign_in
    } else if tax_season <= now < tax_season + 6 * 7 * 24h and rng.chance(0.5) {
      refund_status
    } else if rng.chance(0.12) {
      change_of_address
    } else {
      names.size + rng.below(200)
    }

    times.push(now)
    reasons.push(Reason(reason))
  }

  // This log can be asked about any share from 1% up.
  CallLog.new(times, reasons, Share.percent(1))
}

fn report(log: CallLog, title: Str, share: Share, start: Moment, end: Moment) {
  answer = log.above(share, start, end) catch refusal {
    Console.print("{title}: {refusal}")
    return
  }

  Console.print("{title}: above {share} of {answer.calls.with_commas()} calls")
  for tally in answer.reasons {
    name = names.get(tally.reason) else "Reason {tally.reason}"
    Console.print("  {name.pad_end(18)}{tally.count.with_commas().pad_start(8)}")
  }
}

fn main() {
  log = made_up_log()
  report(log, "2026", Share.percent(5), day("2026-01-01"), day("2027-01-01"))
  report(log, "Two weeks in April", Share.percent(25), day("2026-04-06"), day("2026-04-20"))
  report(
    log,
    "An hour of the outage",
    Share.percent(25),
    day("2026-09-14") + 10h,
    day("2026-09-14") + 11h,
  )
  report(log, "2026 in detail", Share.fraction(1, 1000), day("2026-01-01"), day("2027-01-01"))
}

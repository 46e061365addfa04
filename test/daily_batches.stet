// Grows a log from nothing, a day at a time for three years. Each day brings a new code.
import dominant { Answer, CallLog, Reason, Share, Tally }

const days = 1095
const calls_per_day = 90_000

data Mismatch { last_days: Int, answer: Answer }

fn midnight(day: Int) -> Moment { Moment.epoch() + 24h * day }

fn check(log: CallLog, last_days: Int, calls: Int, reasons: List<Tally>) {
  answer = log.above(Share.percent(1), midnight(days - last_days), midnight(days))
  if answer != (Answer { calls, reasons }) { fail Mismatch { last_days, answer } }
}

fn first_two(count: Int) -> List<Tally> { [Tally { reason: 1, count }, Tally { reason: 2, count }] }

fn main() {
  var log = CallLog.new([], [], Share.percent(1))
  for day in 0..days {
    log.add(
      List.filled_by(calls_per_day, call => midnight(day) + 500ms * call),
      List.filled_by(calls_per_day, call => Reason([1, 2, 1000 + day][call % 3])),
    )
  }

  check(log, days, 98_550_000, first_two(32_850_000))
  check(log, 34, 3_060_000, first_two(1_020_000))
  daily = List.filled_by(33, k => Tally { reason: Reason(2062 + k), count: 30_000 })
  check(log, 33, 2_970_000, first_two(990_000) + daily)
  Console.print("{days} batches give the right answers")
}

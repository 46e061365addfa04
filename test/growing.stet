// Grows the log of office_hours.stet by minutes, by days and by very late calls. Its answers have
// to be those of the log that's built at once, and its costs within their limits against that
// one's.
import dominant { CallLog, Reason, Share }
import random
import ./lib/memory { held_by }
import ./lib/office { Question, days, made_up_question, office_reasons, office_times, opening }
import ./lib/timing { timed }

const closing = opening + days * 24h
const questions = 200_000

// A cost has to be within its limit in one of so many tries, so that a busy machine doesn't matter.
const tries = 4

data Calls { times: List<Moment>, reasons: List<Reason> }
data TooSlow { what: Text }
data WrongCalls { unit: Text }
data WrongSize { estimate: Int, held: Int, built_at_once: Int }

fn Calls.before(self, time: Moment) -> Size { @times.partition_point(call => call < time) }

fn Calls.log_up_to(self, time: Moment) -> CallLog {
  CallLog.new(@times[..@before(time)], @reasons[..@before(time)], Share.percent(1))
}

// Returns the calls from `start` on, in a batch for each `step`. A tenth come up to an hour late.
fn Calls.batches(self, start: Moment, step: Duration, edit rng: random.Rng) -> List<Calls> {
  count = (closing - start).ms() / step.ms()
  var batches = List.filled(count, Calls { times: [], reasons: [] })
  for call in @before(start)..@times.size {
    delay = if rng.chance(0.1) { 1ms * rng.below(1h.ms()) } else { 0s }
    edit batch = batches[min((@times[call] + delay - start).ms() / step.ms(), count - 1)]
    batch.times.push(@times[call])
    batch.reasons.push(@reasons[call])
  }

  batches
}

// A late call may have been overtaken by another with its time, so those can be in any order.
fn Calls.are_in(self, log: CallLog) -> Bool {
  (times, reasons) = log.all_calls()
  if times != @times or reasons.size != @reasons.size { return false }

  for call, time in times {
    if reasons[call] == @reasons[call] { continue }

    (from, to) = (@before(time), @before(time + 1us))
    if reasons[from..to].sorted() != @reasons[from..to].sorted() { return false }
  }

  true
}

// `measure` returns a cost, and what it's compared with.
fn check_cost<E>(what: Str, limit: F64, measure: fn() -> (Duration, Duration) fails E) {
  for _ in 0..tries {
    (cost, usual) = measure()
    ratio = cost.float_seconds() / usual.float_seconds()
    Console.print("{what}: {cost}, which is {ratio.to_fixed(4)} times {usual}")
    if ratio < limit { return }
  }

  fail TooSlow { what }
}

fn time_to_build(all: Calls) -> Duration {
  min(timed(() => { _ = all.log_up_to(closing) }), timed(() => { _ = all.log_up_to(closing) }))
}

fn time_to_ask(log: CallLog, asked: [Question]) -> Duration {
  timed(() => {
    for one in asked {
      _ = log.above(Share.percent(one.percent), one.start, one.end)
    }
  })
}

fn up_to_closing(length: Duration) -> List<Question> {
  List.filled_by(questions / 10, k => {
    Question { start: closing - length + 1s * (k % 60), end: closing, percent: 1 + k % 25 }
  })
}

fn compare(grown: CallLog, built: CallLog, asked: [Question]) {
  (hour, years) = (up_to_closing(1h), up_to_closing(days * 24h))
  between = [24h, 30 * 24h, 365 * 24h].flat_map(up_to_closing)
  for one in asked + hour + between + years {
    share = Share.percent(one.percent)
    if grown.above(share, one.start, one.end) != built.above(share, one.start, one.end) { fail one }
  }

  check_cost("  any period", 5.0, () => (time_to_ask(grown, asked), time_to_ask(built, asked)))
  check_cost("  the last day, month or year", 5.0, () => {
    (time_to_ask(grown, between), time_to_ask(built, between))
  })

  check_cost("  the last three years, against the last hour", 5.0, () => {
    (time_to_ask(grown, years), time_to_ask(grown, hour))
  })

  (estimate, held, built_at_once) = (grown.size_in_bytes(), held_by(grown), held_by(built))
  Console.print("  {held} bytes, estimated at {estimate}, against {built_at_once}")
  if 2 * held > 3 * built_at_once or not (held <= estimate <= held + held / 100) {
    fail WrongSize { estimate, held, built_at_once }
  }
}

fn main() {
  var rng = random.new(1)
  times = office_times(edit rng)
  all = Calls { reasons: office_reasons(times, edit rng), times }
  asked = List.filled_by(questions, _ => made_up_question(edit rng))
  built = all.log_up_to(closing)

  // Both runs are long enough for the whole log to be built again on the way.
  var log = all.log_up_to(opening)
  for (unit, step, count, limit) in [("minute", 1m, 7 * 24 * 60, 0.01), ("day", 24h, 200, 0.1)] {
    start = closing - step * count
    batches = all.batches(start, step, edit rng)
    check_cost("adding a {unit}", limit, () => {
      log = all.log_up_to(start)
      total = timed(() => {
        for batch in batches { log.add(batch.times, batch.reasons) }
      })

      (total / count, time_to_build(all))
    })

    compare(log, built, asked)
    check_cost("  handing back its calls", 5.0, () => {
      (timed(() => { _ = log.all_calls() }), time_to_build(all))
    })

    if not all.are_in(log) { fail WrongCalls { unit } }
  }

  // This is the dearest batch, since every call moves.
  check_cost("adding a call before the first", 5.0, () => {
    (timed(() => log.add([opening - 1h], [7])), time_to_build(all))
  })

  compare(log, built, asked)
}

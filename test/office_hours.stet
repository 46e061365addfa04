// Times the load that the package is tuned for, and checks a sample of its answers against a scan.
// A hundred million calls come over three years, mostly in office hours, and are asked about two
// million times.
import dominant { CallLog, NumberTooSmall, Share }
import random
import ./lib/office { Question, made_up_question, office_reasons, office_times }
import ./lib/plain
import ./lib/timing { timed, timed_build }

const questions = 2_000_000
const checked_questions = 100

// The checksum takes in every answer, so that two builds can be compared.
fn time_by_share(log: CallLog, asked: [Question]) {
  var named = 0, checksum: u64 = 0
  took = timed(() => {
    for question in asked {
      answer = log.above(Share.percent(question.percent), question.start, question.end)
      named += answer.reasons.size
      checksum = checksum *% 31 +% u64(answer.calls)
      for tally in answer.reasons {
        checksum = checksum *% 31 +% u64(tally.reason) *% u64(tally.count)
      }
    }
  })

  Console.print("by share: asked in {took.ms()} ms, {named} named, checksum {checksum.hex(16)}")
}

// Asks for so many calls in each question's period, and counts the refusals.
fn time_by_number(log: CallLog, number: Int, asked: [Question]) {
  var named = 0, refused = 0
  took = timed(() => {
    for question in asked {
      answer = log.at_least(number, question.start, question.end) catch NumberTooSmall(_) {
        refused += 1
        continue
      }

      named += answer.reasons.size
    }
  })

  Console.print("at least {number}: asked in {took.ms()} ms, {named} named, {refused} refused")
}

fn main() {
  var rng = random.new(1)
  times = office_times(edit rng)
  reasons = office_reasons(times, edit rng)
  asked = List.filled_by(questions, _ => made_up_question(edit rng))

  log = timed_build(times, reasons)
  time_by_share(log, asked)
  for number in [100, 10_000, 1_000_001] { time_by_number(log, number, asked) }

  for question in asked[..checked_questions] {
    Question { start, end, percent } = question
    answer = log.above(Share.percent(percent), start, end)
    if answer != plain.scan(times, reasons, percent, 100, start, end) { fail question }

    // The last reason that's named has exactly this number of calls.
    last = answer.reasons.last() else continue
    for number in [last.count, last.count + 1] {
      if log.at_least(number, start, end) != plain.at_least(answer, number) { fail question }
    }
  }
}

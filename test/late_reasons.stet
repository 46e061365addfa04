// Checks reasons that first appear late in a long log, as new codes do. A log is built in rounds of
// about 17 million calls, and this one has new reasons in each of three.
import dominant { CallLog, Reason, Share }
import ./lib/plain

const round = 1 << 24
const calls = 2 * round + 200_000
const burst = 3000

// Where each new reason has its first call, and a burst. It has one call in 500 from then on.
const debuts = [round / 2, round - burst, round, round + 5_000_000, 2 * round - 1, calls - burst]

data Mismatch { from: Int, to: Int, percent: Int }

fn reason_at(position: Int) -> Reason {
  for number, debut in debuts {
    if debut <= position and (position < debut + burst or position % 500 == number) {
      return Reason(1000 + number)
    }
  }

  Reason(position % 40)
}

fn main() {
  times = List.filled_by(calls, position => Moment.from_seconds(position))
  reasons = List.filled_by(calls, reason_at)
  log = CallLog.new(times, reasons, Share.percent(0))
  var ranges: List<(Int, Int)> = [(0, calls)]
  for debut in debuts {
    for reach in [1, 100, 5000, 100_000] { ranges.push((debut - reach, debut + reach)) }
  }

  for (from, to) in ranges {
    (start, end) = (Moment.from_seconds(from), Moment.from_seconds(to))
    for percent in [0, 1] {
      if log.above(Share.percent(percent), start, end)
          != plain.scan(times, reasons, percent, 100, start, end) {
        fail Mismatch { from, to, percent }
      }
    }
  }

  Console.print("{ranges.size} periods agree with the plain scan")
}

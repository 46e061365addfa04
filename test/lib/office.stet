// Makes up the load that the package is tuned for: a hundred million calls over three years, mostly
// in office hours, and questions about them.
import dominant { Reason }
import random

const calls = 100_000_000
pub const days = 3 * 365
pub const reason_count = 2000

// This is midnight at the start of Monday, 1 January 2024.
pub const opening = Moment.from_seconds(1_704_067_200)

// How busy each hour of a weekday is. Weekends are as quiet as nights.
const weekday = [
  3, 3, 3, 3, 3, 3, 6, 20, 60, 90, 100, 95, 75, 85, 90, 80, 65, 35, 12, 8, 6, 4, 3, 3,
]

pub data Question { start: Moment, end: Moment, percent: Int }

// Returns a time that's as likely to be in any doubling of the range as in another.
fn any_length(shortest: Duration, longest: Duration, edit rng: random.Rng) -> Duration {
  ms = F64(shortest.ms()) * (F64(longest.ms()) / F64(shortest.ms())).pow(rng.float())
  Duration.from_ms(ms.to_int_clamped(shortest.ms(), longest.ms()))
}

pub fn office_times(edit rng: random.Rng) -> List<Moment> {
  busyness =
    List.filled_by(24 * days, hour => if hour / 24 % 7 < 5 { weekday[hour % 24] } else { 4 })
  total = busyness.sum()
  var times = List<Moment>(), so_far = 0
  times.reserve_exact(calls)
  for hour, weight in busyness {
    so_far += weight
    var offsets = List.filled_by(calls * so_far / total - times.size, _ => rng.below(1h.ms()))
    offsets.sort_by_int(ms => ms)
    for ms in offsets { times.push(opening + 1h * hour + Duration.from_ms(ms)) }
  }

  times
}

// Reasons follow Zipf's law, so the most common has an eighth of the calls. On top of that, one
// after another takes from 5% to 40% of them, for anything from five minutes to four weeks.
pub fn office_reasons(times: [Moment], edit rng: random.Rng) -> List<Reason> {
  codes = List.filled_by(reason_count, _ => Reason(rng.below(1 << 32)))
  var urn = List<Reason>()
  for rank, code in codes { urn.grow_by(30_000 / (rank + 1), code) }

  var surging = codes[0], strength = 0.0, surge_end = opening
  times.map(time => {
    if time >= surge_end {
      surging = codes[rng.below(reason_count)]
      strength = 0.05 + 0.35 * rng.float()
      surge_end = time + any_length(5m, 28 * 24h, edit rng)
    }

    if rng.chance(strength) { surging } else { urn[rng.below(urn.size)] }
  })
}

pub fn made_up_question(edit rng: random.Rng) -> Question {
  length = any_length(5m, days * 24h, edit rng)
  start = opening + Duration.from_ms(rng.below((days * 24h - length).ms() + 1))
  Question { start, end: start + length, percent: 1 + rng.below(25) }
}

// Makes up logs of many shapes, from a seed.
import dominant { CallLog, Reason, Share }
import random

const batches = 24

// Returns a number that's as likely to be in any doubling as in another.
pub fn any_scale(octaves: Int, edit rng: random.Rng) -> Int {
  rng.below(1 << rng.below(octaves + 1))
}

// The common reasons and the surging one change now and then, so a reason is often common at one
// end of a period and rare at the other.
pub fn odd_reasons(calls: Size, edit rng: random.Rng) -> List<Reason> {
  (octaves, is_even, multiplier) = (rng.below(19), rng.chance(0.2), 1 + any_scale(32, edit rng))
  var first = 0, surging = 0, strength = 0.0, left = 0
  List.filled_by(calls, _ => {
    if left == 0 {
      if rng.chance(0.1) { first += any_scale(8, edit rng) }
      (surging, strength) = (rng.below(1 << octaves), rng.float().powi(3))
      left = 1 + any_scale(18, edit rng)
    }

    left -= 1
    usual = if is_even { rng.below(1 << octaves) } else { any_scale(octaves, edit rng) }
    Reason.wrap(multiplier * (if rng.chance(strength) { surging } else { first + usual }))
  })
}

// The pace changes now and then, and there are a few long gaps.
pub fn odd_times(calls: Size, edit rng: random.Rng) -> List<Moment> {
  tick = [1us, 7us, 1ms, 1s][rng.below(4)]
  var now = Moment.from_seconds(rng.between(-1000, 1000)), pace = any_scale(14, edit rng)
  List.filled_by(calls, _ => {
    if rng.chance(0.00002) { pace = any_scale(14, edit rng) }
    now = now
      + tick * (if rng.chance(0.0001) { any_scale(28, edit rng) } else { rng.below(pace + 1) })
    now
  })
}

// The batches are of any size, and a few calls come in a later one than their neighbors. A call
// never overtakes one with the same time, so each keeps its position.
pub fn grown_log(
  times: [Moment],
  reasons: [Reason],
  limit: Share,
  edit rng: random.Rng,
) -> CallLog {
  var arrivals = List.filled(batches, List<Size>()), batch = 0, arrival = 0
  var left = rng.below(times.size + 1)
  for call, time in times {
    if left == 0 {
      (batch, left) =
        (min(batch + 1, batches - 1), 1 + rng.below(1 + (times.size >> rng.between(2, 14))))
    }

    left -= 1
    is_late = rng.chance(if left < 300 { 0.1 } else { 0.000002 })
    earliest = if call > 0 and time == times[call - 1] { arrival } else { batch }
    arrival = min(earliest + if is_late { 1 + any_scale(3, edit rng) } else { 0 }, batches - 1)
    arrivals[arrival].push(call)
  }

  first = arrivals[0]
  var log = CallLog.new(first.map(call => times[call]), first.map(call => reasons[call]), limit)
  for calls in arrivals[1..] {
    log.add(calls.map(call => times[call]), calls.map(call => reasons[call]))
  }

  log
}

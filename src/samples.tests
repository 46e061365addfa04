// Logs and times for the tests of several modules.
import random

// `skewed` has a few common reasons and a long tail. In `surges`, one reason after another takes
// over for a while, and in `runs` it's the only one. `distinct` never repeats a reason.
pub type Mix = single | even | skewed | surges | runs | distinct

pub fn log_of(mix: Mix, size: Size, seed: Int) -> List<u32> {
  var rng = random.new(seed), surging = 0, left = 0
  List.filled_by(size, position => {
    if left == 0 {
      (surging, left) = (rng.below(300), 1 + rng.below(1 << rng.below(13)))
    }

    left -= 1
    skewed = rng.below(1 << rng.below(9))
    reason = match mix {
      :single => 7
      :even => rng.below(20)
      :skewed => skewed
      :surges => if rng.chance(0.3) { surging } else { skewed }
      :runs => surging
      :distinct => position
    }

    // Every other code is at the far end of the range.
    u32(if reason % 2 == 0 { reason } else { (1 << 32) - reason })
  })
}

// Returns a range whose length is as likely to be short as long.
pub fn range_in(size: Size, edit rng: random.Rng) -> (Size, Size) {
  length = rng.below((size >> rng.below(12)) + 1)
  from = rng.below(size - length + 1)
  (from, from + length)
}

pub fn counts_of(calls: [u32]) -> Map<u32, Int> {
  var counts = Map<u32, Int>()
  for reason in calls { counts.increment(reason) }
  counts
}

pub fn at_micros(micros: Int) -> Moment {
  Moment.checked_from_micros(micros) else panic("it's in range")
}

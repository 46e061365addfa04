// A share of the calls, as an exact fraction. In floats, 29% of 100 calls is just under 29, and a
// reason that's exactly at the share would pass for one that's above it.

must only panic explicitly

// It's kept in lowest terms, so that 50% and 1/2 are equal.
pub type Share { pub readonly part: Int, pub readonly whole: Int }
  where 0 <= part <= whole and whole >= 1

pub data NotAShare { part: Int, whole: Int }

NotAShare is Shown {
  fn text(self) -> Text { "{@part}/{@whole} isn't a share from 0 to 100%" }
}

// Returns the share `part / whole`, as in `Share.fraction(25, 1000)` for 2.5%.
pub fn Share.fraction(part: Int, whole: Int) -> Share fails NotAShare {
  claim succeeds == (0 <= part <= whole and whole >= 1)
  claim if succeeds { result.part * whole == part * result.whole }

  if part < 0 or part > whole or whole < 1 { fail NotAShare { part, whole } }
  divisor = part.gcd(whole)
  Share { part: part / divisor, whole: whole / divisor }
}

pub fn Share.percent(percent: Int) -> Share fails NotAShare {
  claim succeeds == (0 <= percent <= 100)
  claim if succeeds { result.part * 100 == percent * result.whole }

  if percent < 0 or percent > 100 { fail NotAShare { part: percent, whole: 100 } }

  // This is `percent.gcd(100)`, but far quicker, since a caller may make a share for each query.
  // 100 is 4 * 25, so it's the gcd with 4 times the gcd with 25. The table has the first for each
  // remainder, and the sum comes to the second, which is 1, 5 or 25.
  divisor =
    [4, 1, 2, 1][percent % 4] * (1 + 4 * Int(percent % 5 == 0) + 20 * Int(percent % 25 == 0))
  Share { part: percent / divisor, whole: 100 / divisor }
}

pub fn one_in(whole: Int) -> Share {
  require whole >= 1
  claim result.part == 1 and result.whole == whole

  Share { part: 1, whole }
}

// Returns a share of so many calls that a count is above just when it's `number` or more. Several
// shares do that, and this is no smaller than `limit` unless they all are.
pub inline fn for_number(number: Int, calls: Size, limit: Share) -> Share {
  require number >= 1
  claim every count in 0..=calls { result.is_exceeded_by(count, calls) == (count >= number) }
  claim if number > limit.cutoff(calls) { result.is_at_least(limit) }

  cutoff = min(number - 1, calls)
  if cutoff == limit.cutoff(calls) { return limit }
  Share.fraction(cutoff, calls) catch _ { never }
}

pub spec fn Share.is_at_least(self, other: Share) -> Bool {
  @part * other.whole >= other.part * @whole
}

pub fn Share.is_smaller_than(self, other: Share) -> Bool {
  claim result == (@part * other.whole < other.part * @whole)

  i128(@part) * other.whole < i128(other.part) * @whole
}

// Returns the largest count that isn't above this share of so many calls.
pub inline fn Share.cutoff(self, calls: Size) -> Size {
  claim every count: Size { (count > result) == @is_exceeded_by(count, calls) }
  claim result == calls * @part / @whole and result <= calls

  if calls < 1 << 31 and @whole < 1 << 31 { return calls * @part / @whole }
  calls.mul_div(@part, @whole, :floor) else never
}

// Whether `count / calls` is strictly above this share.
pub spec fn Share.is_exceeded_by(self, count: Int, calls: Int) -> Bool {
  count * @whole > @part * calls
}

// A share is shown as a percentage if four decimal places give it exactly, and else as a fraction.
// It's never rounded, since a caller who is told a limit has to be able to ask for that limit.
Share is Shown {
  fn text(self) -> Text {
    if 1_000_000 % @whole != 0 { return "{@part}/{@whole}" }
    millionths = @cutoff(1_000_000)
    decimals = (millionths % 10_000).zero_pad(4)
    "{millionths / 10_000}{".{decimals}".trim_end_chars(ascii_set(".0"))}%"
  }
}

// A tick is the longest step that some times are all a whole number of apart. Counting in ticks
// saves a log in seconds from paying for microseconds.

// `twos` and `inverse` divide a 32-bit number by `micros`, with a shift and a multiplication.
// That's exact for a whole number of ticks, and gives more than `most_ticks` for anything else.
pub type Tick {
  pub readonly micros: Int where it >= 1,
  twos: Int where 0 <= it < 64,
  inverse: u32,
  most_ticks: u32,
}

// The call at this position is earlier than the one before it.
pub data OutOfOrder { position: Int }

OutOfOrder is Shown {
  fn text(self) -> Text {
    "the call at position {@position} is earlier than the one before it"
  }
}

// Whether none of the times `from..to` is earlier than the one before it.
pub spec fn in_order(times: [Moment], from: Int, to: Int) -> Bool {
  every i in max(from, 0) + 1..min(to, times.size) { times[i - 1] <= times[i] }
}

// The times are tried this many at once against the tick of those before them.
const run_size = 64

// Checks that the times `from..to` are in order, and returns their tick.
pub simd fn Tick.of(times: [Moment], from: Size, to: Size) -> Tick fails OutOfOrder {
  require from <= to <= times.size
  claim succeeds == in_order(times, from, to)

  var micros = 0, tick = Tick.new(1), position = from + 1
  while position < to {
    invariant from < position and in_order(times, from, min(position, to))

    end = min(position + run_size, to)
    if micros == 0 or end - position < run_size or not tick.fits(times[position - 1..end]) {
      for later in position..end {
        invariant in_order(times, from, later)

        gap = times[later].micros() - times[later - 1].micros()
        if gap < 0 { fail OutOfOrder { position: later } }
        if micros == 0 or gap % micros != 0 { micros = micros.gcd(gap) }
      }

      tick = Tick.new(max(micros, 1))  // If there are no gaps, any tick will do.
    }

    position = end
  }

  tick
}

// Returns the ticks from one time to another, which has to be a whole number of them later.
pub inline fn Tick.between(self, earlier: Moment, later: Moment) -> Int {
  (later.micros() - earlier.micros()) / @micros
}

// Returns the low 32 bits of what `between` does, without dividing.
pub inline fn Tick.low_bits_between(self, earlier: Moment, later: Moment) -> u32 {
  u32.wrap(u64.wrap(later.micros() - earlier.micros()) >> @twos) *% @inverse
}

fn Tick.new(micros: Int) -> Tick {
  require micros >= 1

  // Each round of Newton's method doubles the number of low bits that are right.
  twos = micros.trailing_zeros()
  odd = u32.wrap(micros >> twos)
  var inverse = odd
  for _ in 0..4 { inverse *%= 2 -% odd *% inverse }
  Tick { micros, twos, inverse, most_ticks: u32(Int(u32.max_value()) / micros) }
}

// Returns whether the times are in order, with gaps that are whole ticks and fit in 32 bits.
inline fn Tick.fits(self, times: [Moment]) -> Bool {
  require times.size == run_size + 1
  claim if result { in_order(times, 0, times.size) }

  var gap_bits = 0, longest: u32 = 0
  for k in 0..run_size {
    invariant if gap_bits >= 0 { in_order(times, 0, k + 1) }

    gap = times[k + 1].micros() - times[k].micros()
    gap_bits |= gap
    longest = max(longest, (u32.wrap(gap) *% @inverse).rotate_right(@twos % 32))
  }

  0 <= gap_bits < 1 << 32 and longest <= @most_ticks
}

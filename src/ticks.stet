// A tick is the longest step that some times are all a whole number of apart. Counting in ticks
// saves a log in seconds from paying for microseconds.

part proofs/ticks

// `twos` and `inverse` divide a 32-bit number by `micros`, with a shift and a multiplication.
// That's exact for a whole number of ticks, and gives more than `most_ticks` for anything else.
pub type Tick {
  pub readonly micros: Int where it >= 1,
  twos: Int where 0 <= it < 64,
  inverse: u32,
  most_ticks: u32,
}
  claim @micros == (@micros >> @twos) << @twos and u32.wrap(@micros >> @twos) *% @inverse == 1
  claim @most_ticks == u32.max_value() / @micros

// The call at this position is earlier than the one before it.
pub data OutOfOrder { position: Int }

OutOfOrder is Shown {
  fn text(self) -> Text {
    "the call at position {@position} is earlier than the one before it"
  }
}

// Whether none of the times `from..to` is earlier than the one before it.
pub spec fn in_order(times: [Moment], from: Int, to: Int) -> Bool {
  every i in max(from, 0) + 1..min(to, times.size) { times[i - 1] <= times[i] }
}

// Whether the times `from..to` are a whole number of steps apart.
pub spec fn go_by(times: [Moment], from: Int, to: Int, step: Int) -> Bool {
  every i in max(from, 0) + 1..min(to, times.size) {
    is_multiple(times[i].micros() - times[i - 1].micros(), step)
  }
}

pub spec fn is_multiple(number: Int, step: Int) -> Bool {
  opaque

  number == 0 or (number > 0 and step > 0 and number % step == 0)
}

// The times are tried this many at once against the tick of those before them.
const run_size = 64

// Checks that the times `from..to` are in order, and returns their tick.
pub simd fn Tick.of(times: [Moment], from: Size, to: Size) -> Tick fails OutOfOrder {
  require from <= to <= times.size
  claim succeeds == in_order(times, from, to)
  claim if succeeds { go_by(times, from, to, result.micros) }

  var micros = 0, tick = Tick.new(1), position = from + 1
  while position < to {
    invariant from < position and in_order(times, from, min(position, to))
    invariant micros >= 0
      and tick.micros == max(micros, 1)
      and go_by(times, from, min(position, to), micros)

    end = min(position + run_size, to)
    if micros == 0 or end - position < run_size or not tick.fits(times[position - 1..end]) {
      for later in position..end {
        invariant in_order(times, from, later) and micros >= 0 and go_by(times, from, later, micros)

        gap = times[later].micros() - times[later - 1].micros()
        if gap < 0 { fail OutOfOrder { position: later } }
        if micros == 0 or gap % micros != 0 {
          proof go_by_divisor(times, from, later, micros, micros.gcd(gap))
          micros = micros.gcd(gap)
        }
      }

      tick = Tick.new(max(micros, 1))  // If there are no gaps, any tick will do.
    }

    position = end
  }

  tick
}

// Returns the ticks from one time to another, which has to be a whole number of them later.
pub inline fn Tick.between(self, earlier: Moment, later: Moment) -> Int {
  (later.micros() - earlier.micros()) / @micros
}

// Returns the low 32 bits of what `between` does, without dividing.
pub inline fn Tick.low_bits_between(self, earlier: Moment, later: Moment) -> u32 {
  spec gap = later.micros() - earlier.micros()

  proved require is_multiple(gap, @micros)
  claim result == u32.wrap(gap / @micros)

  proof divides_exactly(self, gap)
  u32.wrap(u64.wrap(later.micros() - earlier.micros()) >> @twos) *% @inverse
}

fn Tick.new(micros: Int) -> Tick {
  require micros >= 1
  claim result.micros == micros

  twos = micros.trailing_zeros()

  Tick {
    micros,
    twos,
    inverse: inverse_of(u32.wrap(micros >> twos)),
    most_ticks: u32(Int(u32.max_value()) / micros),
  }
}

// Each round of Newton's method doubles the number of low bits that are right.
fn inverse_of(odd: u32) -> u32 {
  proved require odd % 2 == 1
  claim odd *% result == 1

  var inverse = odd
  proof odd_is_nearly_inverse(odd)
  for round in 0..4 {
    // The lowest `3 << round` bits are right.
    invariant (1 -% odd *% inverse) % (1 << (3 << round)) == 0

    proof error_is_squared(odd, inverse, round)
    inverse *%= 2 -% odd *% inverse
  }

  inverse
}

// Returns whether the times are in order, with gaps that are whole ticks and fit in 32 bits.
inline fn Tick.fits(self, times: [Moment]) -> Bool {
  require times.size == run_size + 1
  claim if result {
    in_order(times, 0, times.size) and go_by(times, 0, times.size, @micros)
  }

  var gap_bits = 0, longest: u32 = 0
  for k in 0..run_size {
    // A gap that's backward or too long spoils `gap_bits`, and one that's off the tick, `longest`.
    invariant if 0 <= gap_bits < 1 << 32 and longest <= @most_ticks {
      in_order(times, 0, k + 1) and go_by(times, 0, k + 1, @micros)
    }

    gap = times[k + 1].micros() - times[k].micros()
    prove if 0 <= gap_bits | gap < 1 << 32 { 0 <= gap_bits < 1 << 32 and 0 <= gap < 1 << 32 }
    gap_bits |= gap
    proof few_ticks_are_whole(self, u32.wrap(gap))
    longest = max(longest, (u32.wrap(gap) *% @inverse).rotate_right(@twos % 32))
  }

  0 <= gap_bits < 1 << 32 and longest <= @most_ticks
}

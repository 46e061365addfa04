// A line has a digit from 0 to 15 for each of 256 calls, and counts a digit up to any of them in
// constant time. Each digit takes 5 bits.

import masks

pub type Digit = Int where 0 <= it < 16

pub const line_size = 256
const half_size = line_size / 2

// Each half has two runs of 64 digits, and a run is four words, one for each bit of its digits.
// Between the halves is a u16 for each digit, which counts it up to the middle of the line. So a
// count reads only one half, and what's beside it.
pub type Line { bytes: [u8; 160] }

const counts_at = 64
const second_half_at = 96

// A place in a line. `masks` picks out the digits between it and the middle, in the half whose
// first byte is `half_at`, and `sign` is -1 if they come after the place.
pub type Place {
  half_at: Int where 0 <= it <= second_half_at,
  masks: [u64; 2],
  sign: Int where -1 <= it <= 1,
}

pub fn Line.blank() -> Line { Line { bytes: [0; 160] } }

// `totals` counts each digit before the line, and is moved on to its end. A line's counts have to
// fit in 16 bits.
pub inline fn Line.write(edit self, digits: [u8], edit totals: [u16; 16]) {
  require digits.size == line_size

  for half in 0..2 {
    for run in 0..2 {
      var words = [u64(0); 4]
      for bit in 0..4 {
        words[bit] =
          masks.bitmask_x64(k => digits[half_size * half + 64 * run + k] & (1 << bit) != 0)
        @bytes.store_le64(second_half_at * half + 32 * run + 8 * bit, words[bit])
      }

      // After a segment's last line a total may wrap, but it's never stored.
      for digit in 0..16 { totals[digit] +%= u16(matches(words, digit).count_ones()) }
    }

    if half == 0 {
      for digit in 0..16 { @bytes.store_le16(counts_at + 2 * digit, totals[digit]) }
    }
  }
}

// Returns the place that's just before a position, in that position's line.
pub inline fn Place.before(position: Size) -> Place { Place.beside(position, 1) }

// Returns the place that's just after a position, in that position's line.
pub inline fn Place.after(position: Size) -> Place { Place.beside(position, 2) }

// `edge` is the first bit that's left out, if the position is at bit 0.
inline fn Place.beside(position: Size, edge: u64) -> Place {
  half = position / half_size % 2
  flip = u64(half) -% 1
  low_bits = (edge <<% (position % 64)) -% 1
  is_in_second_run = 0 -% u64(position / 64 % 2)
  Place {
    half_at: second_half_at * half,
    masks: [(low_bits | is_in_second_run) ^ flip, (low_bits & is_in_second_run) ^ flip],
    sign: 2 * half - 1,
  }
}

// Returns how often a digit comes before a place, starting from the totals that the line was given.
pub inline fn Line.rank(self, digit: Digit, place: Place) -> Int {
  var between = 0
  for run in 0..2 {
    at = place.half_at + 32 * run
    words = [
      @bytes.load_le64(at),
      @bytes.load_le64(at + 8),
      @bytes.load_le64(at + 16),
      @bytes.load_le64(at + 24),
    ]
    between += (matches(words, digit) & place.masks[run]).count_ones()
  }

  Int(@bytes.load_le16(counts_at + 2 * digit)) + place.sign * between
}

// Starts to fetch the part of the line that `rank` reads for a position.
pub inline fn Line.prefetch(self, position: Size) {
  start = position / half_size % 2 * counts_at
  @bytes.prefetch(start)
  @bytes.prefetch(start + 95)
}

// Returns a bit for each digit of a run, which is set where it's the given one.
inline fn matches(words: [u64; 4], digit: Digit) -> u64 {
  var differences: u64 = 0
  for bit in 0..4 { differences |= words[bit] ^ (0 -% u64((digit >> bit) & 1)) }
  ~differences
}

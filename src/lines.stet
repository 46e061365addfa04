// A line has a digit from 0 to 15 for each of 256 calls, and counts a digit up to any of them in
// constant time. Each digit takes 5 bits.

import masks

pub type Digit = Int where 0 <= it < 16

pub const line_size = 256
const half_size = line_size / 2

// Each half has two runs of 64 digits, and a run is four words, one for each bit of its digits.
// Between the halves is a u16 for each digit, which counts it up to the middle of the line. So a
// count reads only one half, and what's beside it.
pub type Line { bytes: [u8; 160] }

const counts_at = 64
const second_half_at = 96

// A place in a line, with what it takes to count any digit up to there. `words` are those of its
// half, and `masks` picks out the digits between it and the middle. `sign` is -1 if they come after
// the place, and otherwise 1.
pub type Place { counts: [u8], words: [u8], masks: [u64; 2], sign: i32 where -1 <= it <= 1 }
  where counts.size == 32 and words.size == 64

// Entry d has a word for each bit of the digit d, which is all 1s if that bit is 1.
const patterns = bit_patterns()

pub fn Line.blank() -> Line { Line { bytes: [0; 160] } }

// `totals` counts each digit before the line, and is moved on to its end. A line's counts have to
// fit in 16 bits.
pub inline fn Line.write(edit self, digits: [u8], edit totals: [u32; 16]) {
  require digits.size == line_size

  for half in 0..2 {
    for run in 0..2 {
      start = half_size * half + 64 * run
      for bit in 0..4 {
        word = masks.bitmask_x64(k => digits[start + k] & (1 << bit) != 0)
        @bytes.store_le64(second_half_at * half + 32 * run + 8 * bit, word)
      }
    }
  }

  (earlier, later) = (@before(0).counts_to_middle(), @after(line_size - 1).counts_to_middle())
  for digit in 0..16 {
    @bytes.store_le16(counts_at + 2 * digit, u16(totals[digit] + earlier[digit]))
    totals[digit] += u32(earlier[digit]) + later[digit]
  }
}

// Returns the place that's just before a position in this line.
pub inline fn Line.before(self, position: Size) -> Place { @beside(position, 1) }

// Returns the place that's just after a position in this line.
pub inline fn Line.after(self, position: Size) -> Place { @beside(position, 2) }

// Returns how often a digit comes before the place, starting from the totals that its line was
// given.
pub inline fn Place.rank(self, digit: Digit) -> Int {
  var between = 0
  for run in 0..2 {
    between += (matches(@run(run), digit) & @masks[run]).count_ones()
  }

  Int(@counts.load_le16(2 * digit)) + @sign * between
}

// Returns how often each digit is between this place and a later one, whose line's totals followed
// on from this one's.
pub inline fn Place.counts_up_to(self, end: Place) -> [i32; 16] {
  (near_start, near_end) = (@counts_to_middle(), end.counts_to_middle())
  var counts = [i32(0); 16]
  for digit in 0..16 {
    middles = i32(end.counts.load_le16(2 * digit)) - i32(@counts.load_le16(2 * digit))
    counts[digit] = middles + end.sign * i32(near_end[digit]) - @sign * i32(near_start[digit])
  }

  counts
}

// Counts all the digits together, which shares the work of matching their bits.
inline fn Place.counts_to_middle(self) -> [u8; 16] {
  ([a, b, c, d], [e, f, g, h]) = (@run(0), @run(1))
  lows = [[~a & ~b, ~e & ~f], [a & ~b, e & ~f], [~a & b, ~e & f], [a & b, e & f]]
  highs = [[~c & ~d, ~g & ~h], [c & ~d, g & ~h], [~c & d, ~g & h], [c & d, g & h]]
  var between = [u64(0); 2]
  for high in 0..4 {
    (first, second) = (highs[high][0] & @masks[0], highs[high][1] & @masks[1])
    for low in 0..4 {
      count = (first & lows[low][0]).count_ones() + (second & lows[low][1]).count_ones()
      between[high / 2] |= u64(count) << (8 * (4 * (high % 2) + low))
    }
  }

  var bytes = [u8(0); 16]
  for k in 0..2 { bytes.store_le64(8 * k, between[k]) }
  bytes
}

// Starts to fetch the part of the line that `rank` reads for a position.
pub inline fn Line.prefetch(self, position: Size) {
  start = position / half_size % 2 * counts_at
  @bytes.prefetch(start)
  @bytes.prefetch(start + 95)
}

// `edge` is the first bit that's left out, if the position is at bit 0.
inline fn Line.beside(self, position: Size, edge: u64) -> Place {
  half = position / half_size % 2
  flip = u64(half) -% 1
  low_bits = (edge <<% (position % 64)) -% 1
  is_in_second_run = 0 -% u64(position / 64 % 2)
  Place {
    counts: @bytes[counts_at..second_half_at],
    words: @bytes[second_half_at * half..second_half_at * half + 64],
    masks: [(low_bits | is_in_second_run) ^ flip, (low_bits & is_in_second_run) ^ flip],
    sign: i32(2 * half - 1),
  }
}

inline fn Place.run(self, run: Int) -> [u64; 4] {
  require 0 <= run < 2

  var words = [u64(0); 4]
  for bit in 0..4 { words[bit] = @words.load_le64(32 * run + 8 * bit) }
  words
}

// Returns a bit for each digit of a run, which is set where it's the given one.
inline fn matches(words: [u64; 4], digit: Digit) -> u64 {
  var differences: u64 = 0
  for bit in 0..4 { differences |= words[bit] ^ patterns[digit][bit] }
  ~differences
}

fn bit_patterns() -> [[u64; 4]; 16] {
  var words = [[u64(0); 4]; 16]
  for digit in 0..16 {
    for bit in 0..4 {
      words[digit][bit] = if (digit >> bit) & 1 == 1 { u64.max_value() } else { 0 }
    }
  }

  words
}

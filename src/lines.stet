// A line has a digit from 0 to 15 for each of 256 calls, and counts a digit up to any of them in
// constant time. Each digit takes 5 bits.

part proofs/lines

import masks
import ./counting { occurrences }

pub type Digit = Int where 0 <= it < 16

pub const line_size = 256
const half_size = line_size / 2

// Each half has two runs of 64 digits, and a run is four words, one for each bit of its digits.
// Between the halves is a u16 for each digit, which counts it up to the middle of the line. So a
// count reads only one half, and what's beside it.
pub type Line { bytes: [u8; 160] }

const counts_at = 64
const second_half_at = 96

// A place in a line, with what it takes to count any digit up to there. `words` are those of its
// half, and `masks` picks out the digits between it and the middle. `sign` is -1 if they come after
// the place, and otherwise 1.
pub type Place { counts: [u8], words: [u8], masks: [u64; 2], sign: i32 where -1 <= it <= 1 }
  where counts.size == 32 and words.size == 64

// Entry d has a word for each bit of the digit d, which is all 1s if that bit is 1.
const patterns = bit_patterns()

// Whether this is the line for the digits from `start` on, and counts from the first of them all.
pub spec fn Line.holds(self, digits: [u8], start: Int) -> Bool {
  opaque

  @has_words(digits, start) and every digit in 0..16 {
    @bytes.load_le16(counts_at + 2 * digit) == occurrences(digits, u8(digit), start + half_size)
  }
}

// What `rank` works out.
pub spec fn Place.running(self, digit: Digit) -> Int {
  opaque

  @counts.load_le16(2 * digit) + @sign * @between(digit)
}

// Whether so many digits come before this place.
pub spec fn Place.is_at(self, digits: [u8], position: Int) -> Bool {
  every digit in 0..16 { @running(digit) == occurrences(digits, u8(digit), position) }
}

pub fn Line.blank() -> Line { Line { bytes: [0; 160] } }

// `totals` counts each digit before the line, and is moved on to its end. A line's counts have to
// fit in 16 bits.
pub inline fn Line.write(
  edit self,
  digits: [u8],
  edit totals: [u32; 16],
  all: ProofOnly<List<u8>>,
  start: ProofOnly<Int>,
) {
  require digits.size == line_size
  proved require start + line_size <= 1 << 16
    and appears_at(all, digits, start)
    and are_totals(totals, all, start)
  proved require every digit in digits { digit < 16 }
  claim @holds(all, start) and are_totals(totals, all, start + line_size)

  @write_words(digits)
  (first, last) = (@before(0), @after(line_size - 1))
  (earlier, later) = (first.counts_to_middle(), last.counts_to_middle())
  proof {
    prove every digit in 0..16 {
      earlier[digit]
        == occurrences(all, u8(digit), start + half_size) - occurrences(all, u8(digit), start)
    } by {
      counts_between(self, first, all, start, 0, 0, digit)
    }

    prove every digit in 0..16 {
      later[digit]
        == occurrences(all, u8(digit), start + line_size)
          - occurrences(all, u8(digit), start + half_size)
    } by {
      counts_between(self, last, all, start, 1, half_size, digit)
    }
  }

  @write_counts(earlier, later, edit totals)
}

// Returns the digits that were written.
pub inline fn Line.digits(
  self,
  all: ProofOnly<List<u8>>,
  start: ProofOnly<Int>,
) -> [u8; line_size] {
  proved require @holds(all, start) and start < 1 << 16
  claim appears_at(all, result, start)

  var digits = [u8(0); line_size]
  for run in 0..4 {
    invariant every k in 0..64 * run { digits[k] == all[start + k] }

    var words = [u64(0); 4]
    for bit in 0..4 { words[bit] = @bytes.load_le64(word_at(4 * run + bit)) }
    digits[64 * run..64 * run + 64].copy_from(digits_in(words, all, proof_only(start + 64 * run)))
  }

  digits
}

// Whether each digit is counted up to a position.
pub spec fn are_totals(totals: [u32; 16], digits: [u8], position: Int) -> Bool {
  every digit in 0..16 { totals[digit] == occurrences(digits, u8(digit), position) }
}

inline fn Line.write_words(edit self, digits: [u8]) {
  require digits.size == line_size
  claim every number in 0..16 { is_plane(@word(number), digits, number / 4 * 64, number % 4) }

  for number in 0..16 {
    invariant every done in 0..number { is_plane(@word(done), digits, done / 4 * 64, done % 4) }

    word = plane(digits, number / 4 * 64, number % 4)
    @bytes.store_le64(word_at(number), word)
  }
}

inline fn Line.write_counts(edit self, earlier: [u8; 16], later: [u8; 16], edit totals: [u32; 16]) {
  proved require every digit in 0..16 { totals[digit] + earlier[digit] < 1 << 16 }
  claim every number in 0..16 { @word(number) == (old self).word(number) }
  claim every digit in 0..16 {
    @bytes.load_le16(counts_at + 2 * digit) == (old totals)[digit] + earlier[digit]
      and totals[digit] == (old totals)[digit] + earlier[digit] + later[digit]
  }

  for digit in 0..16 {
    invariant every at in 0..160 {
      counts_at <= at < second_half_at or @bytes[at] == (old @bytes)[at]
    }

    invariant every rest in digit..16 { totals[rest] == (old totals)[rest] }
    invariant every done in 0..digit {
      @bytes.load_le16(counts_at + 2 * done) == (old totals)[done] + earlier[done]
        and totals[done] == (old totals)[done] + earlier[done] + later[done]
    }

    @bytes.store_le16(counts_at + 2 * digit, u16(totals[digit] + earlier[digit]))
    totals[digit] += u32(earlier[digit]) + later[digit]
  }
}

// Returns a word with one bit from each of the 64 digits from `start` on.
inline fn plane(digits: [u8], start: Size, bit: Int) -> u64 {
  require start + 64 <= digits.size, 0 <= bit < 4
  claim is_plane(result, digits, start, bit)

  masks.bitmask_x64(k => digits[start + k] & (1 << bit) != 0)
}

// Puts the bits of 64 digits together again.
inline fn digits_in(words: [u64; 4], all: ProofOnly<List<u8>>, start: ProofOnly<Int>) -> [u8; 64] {
  proved require every bit in 0..4 { is_plane(words[bit], all, start, bit) }
  proved require every k in start..start + 64 { all[k] < 16 }
  claim appears_at(all, result, start)

  var digits = [u8(0); 64]
  for k in 0..64 { digits[k] = digit_at(words, k) }

  digits
}

inline fn digit_at(words: [u64; 4], k: masks.Lane64) -> u8 {
  [a, b, c, d] = words
  place = u64(1) << k
  u8(a & place != 0) + 2 * u8(b & place != 0) + 4 * u8(c & place != 0) + 8 * u8(d & place != 0)
}

// Returns where a word starts. They're numbered run by run.
inline fn word_at(number: Digit) -> Int { 8 * number + (second_half_at - counts_at) * (number / 8) }

// Returns the place that's just before a position in this line.
pub inline fn Line.before(self, position: Size) -> Place {
  claim @is_split(result, position / half_size % 2, position % half_size)

  @beside(position, 1)
}

// Returns the place that's just after a position in this line.
pub inline fn Line.after(self, position: Size) -> Place {
  claim @is_split(result, position / half_size % 2, position % half_size + 1)

  @beside(position, 2)
}

// Returns how often a digit comes before the place, starting from the totals that its line was
// given.
pub inline fn Place.rank(self, digit: Digit) -> Int {
  claim result == @running(digit)

  between = (matches(@run(0), digit) & @masks[0]).count_ones()
    + (matches(@run(1), digit) & @masks[1]).count_ones()
  Int(@counts.load_le16(2 * digit)) + @sign * between
}

// Returns how often each digit is between this place and a later one, whose line's totals followed
// on from this one's.
pub inline fn Place.counts_up_to(self, end: Place) -> [i32; 16] {
  claim every digit in 0..16 { result[digit] == end.running(digit) - @running(digit) }

  (near_start, near_end) = (@counts_to_middle(), end.counts_to_middle())
  var counts = [i32(0); 16]
  for digit in 0..16 {
    middles = i32(end.counts.load_le16(2 * digit)) - i32(@counts.load_le16(2 * digit))
    counts[digit] = middles + end.sign * i32(near_end[digit]) - @sign * i32(near_start[digit])
  }

  counts
}

// Counts all the digits together, which shares the work of matching their bits.
inline fn Place.counts_to_middle(self) -> [u8; 16] {
  claim every digit in 0..16 { result[digit] == @between(digit) }

  ([a, b, c, d], [e, f, g, h]) = (@run(0), @run(1))
  lows = [[~a & ~b, ~e & ~f], [a & ~b, e & ~f], [~a & b, ~e & f], [a & b, e & f]]
  highs = [[~c & ~d, ~g & ~h], [c & ~d, g & ~h], [~c & d, ~g & h], [c & d, g & h]]
  var between = [u64(0); 16]
  for high in 0..4 {
    invariant every digit in 0..4 * high { between[digit] == @between(digit) }

    (first, second) = (highs[high][0] & @masks[0], highs[high][1] & @masks[1])
    for low in 0..4 {
      invariant every digit in 0..4 * high + low { between[digit] == @between(digit) }

      prove first & lows[low][0] == @marked(0, 4 * high + low) by { cases high, low }
      prove second & lows[low][1] == @marked(1, 4 * high + low) by { cases high, low }
      between[4 * high + low] =
        u64((first & lows[low][0]).count_ones() + (second & lows[low][1]).count_ones())
    }
  }

  as_bytes(between)
}

// Stores whole words, so that a vector can load the bytes at once.
inline fn as_bytes(numbers: [u64; 16]) -> [u8; 16] {
  proved require every number in numbers { number < 256 }
  claim every k in 0..16 { result[k] == numbers[k] }

  var bytes = [u8(0); 16]
  bytes.store_le64(0, word_of(numbers[..8]))
  bytes.store_le64(8, word_of(numbers[8..]))
  bytes
}

inline fn word_of(bytes: [u64]) -> u64 {
  require bytes.size == 8
  proved require every byte in bytes { byte < 256 }
  claim every k in 0..8 { byte_of(result, k) == bytes[k] }

  low = bytes[0] | (bytes[1] <<% 8) | (bytes[2] <<% 16) | (bytes[3] <<% 24)
  low | (bytes[4] <<% 32) | (bytes[5] <<% 40) | (bytes[6] <<% 48) | (bytes[7] <<% 56)
}

// Starts to fetch the part of the line that `rank` reads for a position.
pub inline fn Line.prefetch(self, position: Size) {
  start = position / half_size % 2 * counts_at
  @bytes.prefetch(start)
  @bytes.prefetch(start + 95)
}

// `edge` is the first bit that's left out, if the position is at bit 0.
inline fn Line.beside(self, position: Size, edge: u64) -> Place {
  proved require edge == 1 or edge == 2
  claim @is_split(result, position / half_size % 2, position % half_size + edge - 1)

  half = position / half_size % 2
  flip = u64(half) -% 1
  low_bits = (edge <<% (position % 64)) -% 1
  is_in_second_run = 0 -% u64(position / 64 % 2)
  Place {
    counts: @bytes[counts_at..second_half_at],
    words: @bytes[second_half_at * half..second_half_at * half + 64],
    masks: [(low_bits | is_in_second_run) ^ flip, (low_bits & is_in_second_run) ^ flip],
    sign: i32(2 * half - 1),
  }
}

inline fn Place.run(self, run: Int) -> [u64; 4] {
  require 0 <= run < 2
  claim every bit in 0..4 { result[bit] == @words.load_le64(32 * run + 8 * bit) }

  var words = [u64(0); 4]
  for bit in 0..4 { words[bit] = @words.load_le64(32 * run + 8 * bit) }
  words
}

// Returns a bit for each digit of a run, which is set where it's the given one.
inline fn matches(words: [u64; 4], digit: Digit) -> u64 {
  claim result == matching(words[0], words[1], words[2], words[3], digit) by { cases digit }

  var differences: u64 = 0
  for bit in 0..4 { differences |= words[bit] ^ patterns[digit][bit] }
  ~differences
}

fn bit_patterns() -> [[u64; 4]; 16] {
  var words = [[u64(0); 4]; 16]
  for digit in 0..16 {
    for bit in 0..4 {
      words[digit][bit] = if (digit >> bit) & 1 == 1 { u64.max_value() } else { 0 }
    }
  }

  words
}

spec fn Line.word(self, number: Digit) -> u64 { @bytes.load_le64(word_at(number)) }

spec fn is_plane(word: u64, digits: [u8], start: Int, bit: Int) -> Bool {
  0 <= start <= digits.size - 64
    and every k in 0..64 { has_bit(word, k) == has_bit(digits[start + k], bit) }
}

spec fn Line.has_words(self, digits: [u8], start: Int) -> Bool {
  0 <= start <= digits.size - line_size
    and (every k in start..start + line_size { digits[k] < 16 })
    and every number in 0..16 {
      is_plane(@word(number), digits, start + number / 4 * 64, number % 4)
    }
}

// Whether a place is in this line, after `offset` digits of one of its halves.
pub spec fn Line.is_split(self, place: Place, half: Int, offset: Int) -> Bool {
  opaque

  0 <= half < 2
    and 0 <= offset <= half_size
    and place.sign == 2 * half - 1
    and place.counts == @bytes[counts_at..second_half_at]
    and place.words == @bytes[second_half_at * half..second_half_at * half + 64]
    and every k in 0..64 {
      has_bit(place.masks[0], k) == ((k < offset) == (half == 1))
        and has_bit(place.masks[1], k) == ((64 + k < offset) == (half == 1))
    }
}

spec fn matching(a: u64, b: u64, c: u64, d: u64, digit: Digit) -> u64 {
  (if digit % 2 == 1 { a } else { ~a })
    & (if digit / 2 % 2 == 1 { b } else { ~b })
    & (if digit / 4 % 2 == 1 { c } else { ~c })
    & (if digit / 8 == 1 { d } else { ~d })
}

// Has a bit for each of a run's digits that's this one, and is between the place and the middle.
spec fn Place.marked(self, run: Int, digit: Digit) -> u64 {
  require 0 <= run < 2

  matching(
    @words.load_le64(32 * run),
    @words.load_le64(32 * run + 8),
    @words.load_le64(32 * run + 16),
    @words.load_le64(32 * run + 24),
    digit,
  ) & @masks[run]
}

spec fn Place.between(self, digit: Digit) -> Int {
  @marked(0, digit).count_ones() + @marked(1, digit).count_ones()
}

// A long row of digits from 0 to 3, which counts a digit before any position in constant time. Each
// digit takes 2.25 bits.

pub type Digit = Int where 0 <= it < 4

// Up to 64 digits. The one at position k has bit k of `low` and bit k of `high`.
pub data Word { low: u64, high: u64 }

const line_size = 256

// A section is as long as it can be while the counts within it fit in 16 bits.
const lines_per_section = 256

// `before` counts each digit from the start of the line's section. It's kept beside the digits so
// that a count waits for memory only once.
type Line { before: [u16; 4], low: [u64; 4], high: [u64; 4] }

// `sections` has the count of each digit before each section, and is small enough to stay cached.
pub type Digits { lines: List<Line>, sections: List<[Int; 4]> }

// A row that's still being written, in any order.
pub type Draft { lines: List<Line> }

// Returns a bit for each of the word's digits, which is set where it's the given one.
pub inline fn Word.matches(self, digit: Digit) -> u64 {
  (@low ^ (u64(digit & 1) -% 1)) & (@high ^ (u64(digit >> 1) -% 1))
}

// Returns a row of zeros. It has a line for position `size` too, where a count may end.
pub fn Draft.new(size: Size) -> Draft {
  blank = Line { before: [0; 4], low: [0; 4], high: [0; 4] }
  Draft { lines: List.filled(size / line_size + 1, blank) }
}

// Writes a word's digits from position `at` on. Its zeros leave the row as it was, so a short word
// is padded with those, and each position may be given another digit only once.
pub fn Draft.write(edit self, at: Size, word: Word) {
  shift = at % 64
  @merge(at / 64, Word { low: word.low <<% shift, high: word.high <<% shift })
  if shift == 0 { return }

  rest = Word { low: word.low >> (64 - shift), high: word.high >> (64 - shift) }
  if (rest.low | rest.high) != 0 { @merge(at / 64 + 1, rest) }
}

fn Draft.merge(edit self, word_index: Size, word: Word) {
  edit line = @lines[word_index / 4]
  line.low[word_index % 4] |= word.low
  line.high[word_index % 4] |= word.high
}

pub simd fn Draft.finish(take self) -> Digits {
  var lines = take @lines, sections = List<[Int; 4]>(), totals = [0; 4]
  for index in 0..lines.size {
    if index % lines_per_section == 0 { sections.push(totals) }
    edit line = lines[index]
    for digit in 0..4 {
      line.before[digit] = u16(totals[digit] - sections[index / lines_per_section][digit])
      totals[digit] += line.count(digit, [u64.max_value(); 4])
    }
  }

  Digits { lines, sections }
}

// Returns how often the digit appears before position `at`.
pub inline fn Digits.rank(self, digit: Digit, at: Size) -> Int {
  index = at / line_size
  line = @lines[index]
  in_section = Int(line.before[digit]) + line.count(digit, prefix_masks[at % line_size])
  @sections[index / lines_per_section][digit] + in_section
}

// Starts to fetch the memory that `rank` needs for this position.
pub inline fn Digits.prefetch(self, at: Size) { @lines.prefetch(at / line_size) }

pub fn Digits.size_in_bytes(self) -> Int { 72 * @lines.size + 32 * @sections.size }

inline fn Line.count(self, digit: Digit, mask: [u64; 4]) -> Int {
  var count = 0
  for k in 0..4 {
    count += (Word { low: @low[k], high: @high[k] }.matches(digit) & mask[k]).count_ones()
  }

  count
}

// Entry n selects the first n digits of a line. Looking it up saves branches that can't be
// predicted.
const prefix_masks: List<[u64; 4]> = List.filled_by(line_size, n => {
  [low_bits(n), low_bits(n - 64), low_bits(n - 128), low_bits(n - 192)]
})

// Returns a mask of the bits whose positions are below `count`.
pub fn low_bits(count: Int) -> u64 {
  if count <= 0 { 0 } else if count >= 64 { u64.max_value() } else { (u64(1) << count) - 1 }
}

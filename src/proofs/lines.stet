// The lemmas for lines.stet.

part of lines

pub proof fn place_is_at(
  line: Line,
  place: Place,
  digits: [u8],
  start: Int,
  half: Int,
  offset: Int,
) {
  require line.holds(digits, start), line.is_split(place, half, offset)
  claim place.is_at(digits, start + half_size * half + offset)

  prove every digit in 0..16 {
    place.running(digit) == occurrences(digits, u8(digit), start + half_size * half + offset)
  } by {
    counts_between(line, place, digits, start, half, offset, digit)
    cases half == 0
  }
}

proof fn counts_between(
  line: Line,
  place: Place,
  digits: [u8],
  start: Int,
  half: Int,
  offset: Int,
  digit: Digit,
) {
  spec position = start + half_size * half + offset
  spec middle = start + half_size

  require line.has_words(digits, start), line.is_split(place, half, offset)

  claim place.between(digit)
    == occurrences(digits, u8(digit), max(position, middle))
      - occurrences(digits, u8(digit), min(position, middle))

  counts_run(line, place, digits, start, half, offset, digit, 0)
  counts_run(line, place, digits, start, half, offset, digit, 1)
}

proof fn counts_run(
  line: Line,
  place: Place,
  digits: [u8],
  start: Int,
  half: Int,
  offset: Int,
  digit: Digit,
  run: Int,
) {
  spec first = start + half_size * half + 64 * run
  spec cut = first + max(min(offset - 64 * run, 64), 0)
  spec from = if half == 0 { cut } else { first }
  spec to = if half == 0 { first + 64 } else { cut }

  require line.has_words(digits, start), line.is_split(place, half, offset), 0 <= run < 2

  claim place.marked(run, digit).count_ones()
    == occurrences(digits, u8(digit), to) - occurrences(digits, u8(digit), from)

  number = 8 * half + 4 * run
  (a, b, c, d) =
    (line.word(number), line.word(number + 1), line.word(number + 2), line.word(number + 3))
  prove every k in 0..64 {
    has_bit(place.marked(run, digit), k) == (from <= first + k < to and digits[first + k] == digit)
  } by {
    matches_digit(a, b, c, d, place.masks[run], digit, digits[first + k], k)
  }

  counting.counts_bits(place.marked(run, digit), digits, u8(digit), first, from, to)
}

proof fn matches_digit(a: u64, b: u64, c: u64, d: u64, mask: u64, digit: Digit, found: u8, k: Int) {
  require 0 <= k < 64, found < 16
  require has_bit(a, k) == has_bit(found, 0), has_bit(b, k) == has_bit(found, 1)
  require has_bit(c, k) == has_bit(found, 2), has_bit(d, k) == has_bit(found, 3)
  claim has_bit(matching(a, b, c, d, digit) & mask, k)
    == (found == digit and has_bit(mask, k)) by bits
}

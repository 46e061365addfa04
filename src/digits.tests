import random

// Writes the digits a few at a time, from the last to the first.
fn row_of(digits: [Digit], run: Int) -> Digits {
  var draft = Draft.new(digits.size), end = digits.size
  while end > 0 {
    start = max(end - run, 0)
    var word = Word { low: 0, high: 0 }
    for k, digit in digits[start..end] {
      word.low |= u64(digit % 2) << k
      word.high |= u64(digit / 2) << k
    }

    draft.write(start, word)
    end = start
  }

  draft.finish()
}

fn expect_every_rank(digits: [Digit], run: Int) {
  row = row_of(digits, run)
  var counts = [0; 4]
  for at in 0..=digits.size {
    for digit in 0..4 { expect row.rank(digit, at) == counts[digit] }
    if at < digits.size { counts[digits[at]] += 1 }
  }
}

test "ranks are right in rows that end around a word's or a line's edge" {
  var rng = random.new(1)
  digits = List<Digit>.filled_by(each(0, 1, 63, 64, 65, 255, 256, 257, 1000), _ => rng.below(4))
  expect_every_rank(digits, each(1, 7, 63, 64))
}

test "ranks are right across sections, even if one digit fills them" {
  expect_every_rank(List<Digit>.filled(2 * 65_536, each(0, 3)), 64)
}

test "ranks are right across sections of mixed digits" {
  var rng = random.new(2)
  expect_every_rank(List<Digit>.filled_by(140_000, _ => rng.below(4)), 61)
}

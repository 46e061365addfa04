import random

fn expect_every_rank(digits: [u8]) {
  var totals = [u32(0); 16], counts = [0; 16]
  for start in 0..digits.size by line_size {
    run = digits[start..start + line_size]
    var line = Line.blank()
    line.write(run, edit totals, proof_only(digits), proof_only(start))
    before = counts
    for position, next in run {
      for digit in 0..16 { expect line.before(position).rank(digit) == counts[digit] }

      counts[Int(next)] += 1
      for digit in 0..16 {
        expect line.after(position).rank(digit) == counts[digit]
        expect line.before(0).counts_up_to(line.after(position))[digit]
          == counts[digit] - before[digit]
      }
    }
  }
}

test "ranks are right at every place in lines of mixed digits" (seed: Int) {
  var rng = random.new(seed)
  expect_every_rank(List.filled_by(3 * line_size, _ => u8(rng.below(1 + rng.below(16)))))
}

test "ranks are right if one digit fills as many lines as 16 bits can count" {
  expect_every_rank(List.filled(1 << 16, u8(each(0, 15))))
}

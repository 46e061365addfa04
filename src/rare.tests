import random

test "a row has just enough bits for its largest id" {
  expect [0, 1, 256, 257, 2048, 2049, 1 << 32].map(count => Int(high_bits_for(count)))
    == [0, 0, 0, 1, 3, 4, 24]
}

test "any range of a row is counted and read back" (high_bits: HighBits, seed: Int) {
  // The ids differ in single bits, and the last one asked for may be too wide for the row.
  var rng = random.new(seed)
  base = Id(rng.below(256 << high_bits))
  choices = [base, base ^ 1, base ^ (128 << high_bits), base ^ (1 << rng.below(8 + high_bits))]
  ids = List.filled_by(4 * group_size, _ => choices[rng.below(4)])
  bytes = packed(ids, high_bits)
  row = RareRow { bytes, high_bits }

  ends = [0, 1, 63, 64, 65, rng.below(256), 255, 256]
  for from in ends {
    for to in ends.filter(to => to >= from) {
      var visited = List<Id>()
      row.each_id(from, to, id => visited.push(id))
      expect visited == ids[from..to]
      for id in choices.list() + [base ^ (1 << 31)] {
        expect row.count(id, from, to) == ids[from..to].count(other => other == id)
      }
    }
  }
}

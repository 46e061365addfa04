import random

data Visited { ids: List<Id> }

Visited is Counter {
  spec fn limit(self) -> Int { 1 << 32 }
  spec fn room(self) -> Int { 1 << 48 }
  spec fn count_for(self, id: Id) -> Int { @ids.count_of(id) }
  spec fn has_all_of(self, _id: Id) -> Bool { true }
  spec fn has_only(self, _id: Id) -> Bool { true }

  fn add(edit self, id: Id, calls: Rank) { @ids.grow_by(calls, id) }
}

test "a row has just enough bits for its largest id" {
  expect [0, 1, 256, 257, 2048, 2049, 1 << 32].map(count => Int(high_bits_for(count)))
    == [0, 0, 0, 1, 3, 4, 24]
}

test "any range of a row is counted and read back" (high_bits: HighBits, seed: Int) {
  // The ids differ in single bits, and the last one asked for may be too wide for the row.
  var rng = random.new(seed)
  base = Id(rng.below(256 << high_bits))
  choices = [base, base ^ 1, base ^ (128 << high_bits), base ^ (1 << rng.below(8 + high_bits))]
  ids = List.filled_by(4 * group_size, _ => choices[rng.below(4)])
  bytes = packed(ids, high_bits)
  row = RareRow.new(bytes, high_bits, proof_only(ids))

  ends = [0, 1, 63, 64, 65, rng.below(256), 255, 256]
  for from in ends {
    for to in ends.filter(to => to >= from) {
      var visited = Visited { ids: [] }
      row.add_to(edit visited, from, to)
      expect visited.ids == ids[from..to]
      for id in choices.list() + [base ^ (1 << 31)] {
        expect row.count(id, from, to) == ids[from..to].count(other => other == id)
      }
    }
  }
}

// The lemmas for rare.stet.

part of rare

proof fn lacks_wide_id(row: RareRow, id: Id, from: Int, to: Int) {
  require Int(id) >> (8 + row.high_bits) != 0, 0 <= from <= to
  claim occurrences(row.ids, id, to) == occurrences(row.ids, id, from)

  prove every k in 0..row.ids.size { row.ids[k] < 256 << row.high_bits } by {
    prove has_group(row.bytes, row.high_bits, row.ids, k / group_size)
  }
}

proof fn counts_beyond(found: u64, ids: [Id], id: Id, from: Int, to: Int) {
  spec start = (to - 1) / group_size * group_size
  spec beyond = (found >> ((to - 1) % group_size)) >> 1

  require 0 <= from < to, marks(found, ids, id, start, from)

  claim beyond.count_ones() == occurrences(ids, id, start + group_size) - occurrences(ids, id, to)

  counting.counts_bits(beyond, ids, id, to, to, start + group_size)
}

proof fn one_more_bit_matches(found: u64, word: u64, stored: Id, id: Id, bit: Int, k: Int) {
  require 0 <= bit < 24, 0 <= k < 64, has_bit(word, k) == has_bit(stored, 8 + bit)
  require has_bit(found, k) == (low_part(stored, bit) == low_part(id, bit))
  claim has_bit(found & (word ^ (u64((id >> (8 + bit)) & 1) -% 1)), k)
    == (low_part(stored, bit + 1) == low_part(id, bit + 1)) by bits
}

proof fn one_more_bit(id: Id, bit: Int) {
  require 0 <= bit < 24
  claim low_part(id, bit + 1)
    == low_part(id, bit) | (if has_bit(id, 8 + bit) { u32(256) <<% bit } else { 0 }) by bits
}

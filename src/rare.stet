// A row of ids, each in as many bits as the largest could need, and at least 8. It counts one id in
// a range 64 at a time.
//
// A group of 64 ids has the low byte of each, and then a word for each of their higher bits.

part proofs/rare

import masks
import ./alphabet { Id }
import ./counters { Counter, has_counted }
import ./counting { occurrences }
import ./limits { Rank, ReasonCount }

pub const group_size = 64

pub type HighBits = Int where 0 <= it <= 24

// `bytes` starts with the row, and may go on past its end.
pub type RareRow { bytes: [u8], high_bits: HighBits, pub readonly ids: ProofOnly<List<Id>> }
  claim is_row(@bytes, @high_bits, @ids)

// Whether some bytes start with the row of these ids.
pub spec fn is_row(bytes: [u8], high_bits: HighBits, ids: [Id]) -> Bool {
  opaque

  ids.size % group_size == 0
    and every index in 0..ids.size / group_size { has_group(bytes, high_bits, ids, index) }
}

pub inline fn RareRow.new(bytes: [u8], high_bits: HighBits, ids: ProofOnly<List<Id>>) -> RareRow {
  proved require is_row(bytes, high_bits, ids)
  claim result.ids == ids

  RareRow { bytes, high_bits, ids }
}

pub fn high_bits_for(reason_count: ReasonCount) -> HighBits {
  claim reason_count <= 256 << result

  HighBits((max(reason_count - 1, 0) >> 8).bit_width())
}

// Returns a row's bytes. The ids have to be padded to whole groups.
pub simd fn packed(ids: [Id], high_bits: HighBits) -> List<u8> {
  require ids.size % group_size == 0
  proved require every id in ids { id < 256 << high_bits }
  claim is_row(result, high_bits, ids) and result.size <= 4 * ids.size

  stride = group_bytes(high_bits)
  var bytes = List<u8>.filled(ids.size / group_size * stride, 0)
  for index in 0..ids.size / group_size {
    write_group(ids.chunk(index, group_size), high_bits, edit bytes.chunk(index, stride))
  }

  bytes
}

// Returns how often an id is at the positions `from..to`. It can't be too wide for the row, unless
// it was unknown when the row was written, and then it isn't there.
pub inline fn RareRow.count(self, id: Id, from: Rank, to: Rank) -> Int {
  proved require from <= to <= @ids.size
  claim result == occurrences(@ids, id, to) - occurrences(@ids, id, from)
  claim -64 <= result <= to + 64

  if from >= to or Int(id) >> (8 + @high_bits) != 0 {
    proof if from < to { lacks_wide_id(self, id, from, to) }
    return 0
  }

  var count = 0, wanted = u64.max_value() <<% (from % group_size), found: u64 = 0
  last = (to - 1) / group_size
  for index in from / group_size..last + 1 {
    invariant 0 <= count <= index * group_size
    invariant count
      == occurrences(@ids, id, max(index * group_size, from)) - occurrences(@ids, id, from)
    invariant every k in 0..64 { has_bit(wanted, k) == (index * group_size + k >= from) }
    invariant index == from / group_size or marks(found, @ids, id, (index - 1) * group_size, from)

    found = wanted & @matches(index, id)
    proof counting.counts_bits(
      found,
      @ids,
      id,
      index * group_size,
      max(index * group_size, from),
      (index + 1) * group_size,
    )
    count += found.count_ones()
    wanted = u64.max_value()
  }

  beyond = (found >> ((to - 1) % group_size)) >> 1
  proof counts_beyond(found, @ids, id, from, to)
  count - beyond.count_ones()
}

// Adds each id at the positions `from..to` to a counter.
pub inline fn RareRow.add_to<C: Counter>(self, edit counter: C, from: Rank, to: Rank) {
  require from <= to
  proved require to <= @ids.size and to - from <= counter.room()
  proved require every id in @ids { id < counter.limit() }
  claim has_counted(counter, old counter, @ids[from..to])

  for index in from / group_size..to.ceil_div(group_size) {
    invariant has_counted(counter, old counter, @ids[from..max(min(index * group_size, to), from)])

    start = index * group_size
    (first, last) = (max(from - start, 0), min(to - start, group_size))
    ids = @ids_of(index)
    spec before = counter
    if last - first == group_size {
      add_group(edit counter, ids)
    } else {
      counters.add_each(edit counter, ids[first..last])
    }

    prove ids[first..last] == @ids[start + first..start + last]
    proof counters.counts_add_up(
      old counter,
      before,
      counter,
      @ids,
      from,
      start + first,
      start + last,
    )
  }
}

// Returns the ids of the groups `first..end`.
pub inline fn RareRow.groups(self, first: Rank, end: Rank) -> List<Id> {
  proved require first <= end and end * group_size <= @ids.size
  claim result == @ids[first * group_size..end * group_size]

  var ids = List<Id>()
  ids.reserve_exact((end - first) * group_size)
  for index in first..end { ids.extend(@ids_of(index)) }

  ids
}

// Starts to fetch the ids at the positions `from..to`, which may be out of range.
pub inline fn RareRow.prefetch(self, from: Rank, to: Rank) {
  stride = group_bytes(@high_bits)
  for at in (from >> 6) * stride..((to >> 6) + 1) * stride + 63 by 64 { @bytes.prefetch(at) }
}

inline fn write_group(ids: [Id], high_bits: HighBits, edit out: [u8]) {
  require ids.size == group_size, out.size == group_bytes(high_bits)
  proved require every id in ids { id < 256 << high_bits }
  claim is_group(out, high_bits, ids)

  for k in 0..group_size { out[k] = u8.wrap(ids[k]) }
  for bit in 0..high_bits {
    invariant every done in 0..bit { is_plane(out.load_le64(group_size + 8 * done), ids, done) }

    word = masks.bitmask_x64(k => ids[k] & (u32(256) << bit) != 0)
    prove is_plane(word, ids, bit)
    out.store_le64(group_size + 8 * bit, word)
  }
}

// Adds four at a time, which saves on the loop's own steps.
inline fn add_group<C: Counter>(edit counter: C, ids: [Id; group_size]) {
  proved require group_size <= counter.room() and every id in ids { id < counter.limit() }
  claim has_counted(counter, old counter, ids)

  for four in 0..group_size / 4 {
    invariant has_counted(counter, old counter, ids[..4 * four])

    counters.add_each(edit counter, ids[4 * four..4 * four + 4])
  }
}

// Returns a bit for each place in a group that has an id.
inline fn RareRow.matches(self, index: Size, id: Id) -> u64 {
  proved require index < @ids.size / group_size and id < 256 << @high_bits
  claim every k in 0..64 { has_bit(result, k) == (@ids[index * group_size + k] == id) }

  group = @group(index)
  spec ids = @ids[index * group_size..(index + 1) * group_size]
  var found = masks.bitmask_x64(k => group[k] == u8.wrap(id))
  for bit in 0..@high_bits {
    invariant every k in 0..64 {
      has_bit(found, k) == (low_part(ids[k], bit) == low_part(id, bit))
    }

    word = group.load_le64(group_size + 8 * bit)
    prove is_plane(word, ids, bit)
    spec before = found
    found &= word ^ (u64((id >> (8 + bit)) & 1) -% 1)
    prove every k in 0..64 {
      has_bit(found, k) == (low_part(ids[k], bit + 1) == low_part(id, bit + 1))
    } by {
      one_more_bit_matches(before, word, ids[k], id, bit, k)
    }
  }

  prove every k in 0..64 { low_part(ids[k], @high_bits) == ids[k] }

  found
}

inline fn RareRow.ids_of(self, index: Size) -> [Id; group_size] {
  proved require index < @ids.size / group_size
  claim result == @ids[index * group_size..(index + 1) * group_size]

  group = @group(index)
  spec wanted = @ids[index * group_size..(index + 1) * group_size]
  var ids = [Id(0); group_size]
  for k in 0..group_size { ids[k] = Id(group[k]) }
  for bit in 0..@high_bits {
    invariant every k in 0..64 { ids[k] == low_part(wanted[k], bit) }

    spec before = ids
    spec word = group.load_le64(group_size + 8 * bit)
    prove is_plane(word, wanted, bit)
    add_bit(edit ids, group[group_size + 8 * bit..group_size + 8 * bit + 8], u32(256) << bit)
    prove every k in 0..64 { ids[k] == low_part(wanted[k], bit + 1) } by {
      one_more_bit(wanted[k], bit)
    }
  }

  ids
}

// Sets a bit in each id that a word marks.
inline fn add_bit(edit ids: [Id; group_size], word: [u8], value: Id) {
  require word.size == 8
  claim every k in 0..64 {
    ids[k] == (old ids)[k] | (if has_bit(word.load_le64(0), k) { value } else { 0 })
  }

  for part in 0..4 {
    invariant every k in 0..64 {
      ids[k]
        == (old ids)[k] | (if k < 16 * part and has_bit(word.load_le64(0), k) { value } else { 0 })
    }

    marked = u32(word.load_le16(2 * part))
    prove marked == u16.wrap(word.load_le64(0) >> (16 * part))
    for lane in 0..16 {
      invariant every k in 0..64 {
        ids[k]
          == (old ids)[k]
            | (if k < 16 * part + lane and has_bit(word.load_le64(0), k) { value } else { 0 })
      }

      prove (marked & (1 << lane) != 0) == has_bit(word.load_le64(0), 16 * part + lane)
      ids[16 * part + lane] |= if marked & (1 << lane) != 0 { value } else { 0 }
    }
  }
}

inline fn RareRow.group(self, index: Size) -> [u8] {
  proved require index < @ids.size / group_size
  claim is_group(result, @high_bits, @ids[index * group_size..(index + 1) * group_size])

  @bytes.chunk(index, group_bytes(@high_bits))
}

inline fn group_bytes(high_bits: HighBits) -> Int { group_size + 8 * high_bits }

spec fn has_group(bytes: [u8], high_bits: HighBits, ids: [Id], index: Int) -> Bool {
  opaque

  stride = group_bytes(high_bits)
  0 <= index < ids.size / group_size
    and (index + 1) * stride <= bytes.size
    and is_group(
      bytes[index * stride..(index + 1) * stride],
      high_bits,
      ids[index * group_size..(index + 1) * group_size],
    )
}

spec fn is_group(group: [u8], high_bits: HighBits, ids: [Id]) -> Bool {
  group.size == group_bytes(high_bits)
    and ids.size == group_size
    and (every k in 0..group_size { group[k] == u8.wrap(ids[k]) and ids[k] < 256 << high_bits })
    and every bit in 0..high_bits { is_plane(group.load_le64(group_size + 8 * bit), ids, bit) }
}

// Whether a word has one of the high bits of each id.
spec fn is_plane(word: u64, ids: [Id], bit: Int) -> Bool {
  ids.size == group_size and every k in 0..64 { has_bit(word, k) == has_bit(ids[k], 8 + bit) }
}

// An id's low byte, and so many of its high bits.
spec fn low_part(id: Id, high_bits: Int) -> Id {
  require 0 <= high_bits <= 24

  id & u32.wrap((u64(256) <<% high_bits) -% 1)
}

// Whether a word marks an id's places in the group at `start`, leaving out those before `from`.
spec fn marks(word: u64, ids: [Id], id: Id, start: Int, from: Int) -> Bool {
  0 <= start <= ids.size - group_size and every k in 0..64 {
    has_bit(word, k) == (start + k >= from and ids[start + k] == id)
  }
}

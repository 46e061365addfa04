// A row of ids, each in as many bits as the largest could need, and at least 8. It counts one id in
// a range 64 at a time.
//
// A group of 64 ids has the low byte of each, and then a word for each of their higher bits.

import masks
import ./alphabet { Id }

pub const group_size = 64

pub type HighBits = Int where 0 <= it <= 24

// `bytes` starts with the row, and may go on past its end.
pub data RareRow { bytes: [u8], high_bits: HighBits }

pub fn high_bits_for(reason_count: Size) -> HighBits {
  HighBits((max(reason_count - 1, 0) >> 8).bit_width())
}

// Returns a row's bytes. The ids have to be padded to whole groups.
pub simd fn packed(ids: [Id], high_bits: HighBits) -> List<u8> {
  require ids.size % group_size == 0

  stride = group_bytes(high_bits)
  var bytes = List<u8>.filled(ids.size / group_size * stride, 0)
  for index in 0..ids.size / group_size {
    group = ids.chunk(index, group_size)
    edit out = bytes.chunk(index, stride)
    for k in 0..group_size { out[k] = u8.wrap(group[k]) }
    for bit in 0..high_bits {
      out.store_le64(
        group_size + 8 * bit,
        masks.bitmask_x64(k => group[k] & (u32(256) << bit) != 0),
      )
    }
  }

  bytes
}

// Returns how often an id is at the positions `from..to`. It can't be too wide for the row, unless
// it was unknown when the row was written, and then it isn't there.
pub inline fn RareRow.count(self, id: Id, from: Size, to: Size) -> Int {
  if from >= to or Int(id) >> (8 + @high_bits) != 0 { return 0 }

  var count = 0, wanted = u64.max_value() <<% (from % group_size), found: u64 = 0
  for index in from / group_size..=(to - 1) / group_size {
    group = @group(index)
    found = wanted & masks.bitmask_x64(k => group[k] == u8.wrap(id))
    for bit in 0..@high_bits {
      found &= group.load_le64(group_size + 8 * bit) ^ (u64((id >> (8 + bit)) & 1) -% 1)
    }

    count += found.count_ones()
    wanted = u64.max_value()
  }

  count - ((found >> ((to - 1) % group_size)) >> 1).count_ones()
}

// Calls `visit` with each id at the positions `from..to`.
pub inline fn RareRow.each_id(self, from: Size, to: Size, visit: fn(Id)) {
  for index in from / group_size..to.ceil_div(group_size) {
    start = index * group_size
    ids = @ids_of(index)
    if from <= start and start + group_size <= to {
      for k in 0..group_size by 4 {
        for next in 0..4 { visit(ids[k + next]) }
      }
    } else {
      for id in ids[max(from - start, 0)..min(to - start, group_size)] { visit(id) }
    }
  }
}

// Starts to fetch the ids at the positions `from..to`, which may be out of range.
pub inline fn RareRow.prefetch(self, from: Int, to: Int) {
  stride = group_bytes(@high_bits)
  for at in (from >> 6) * stride..((to >> 6) + 1) * stride + 63 by 64 { @bytes.prefetch(at) }
}

inline fn RareRow.ids_of(self, index: Size) -> [Id; group_size] {
  group = @group(index)
  var ids = [Id(0); group_size]
  for k in 0..group_size { ids[k] = Id(group[k]) }
  for bit in 0..@high_bits {
    value = u32(256) << bit
    for part in 0..4 {
      word = u32(group.load_le16(group_size + 8 * bit + 2 * part))
      for k in 0..16 {
        ids[16 * part + k] |= if word & (1 << k) != 0 { value } else { 0 }
      }
    }
  }

  ids
}

inline fn RareRow.group(self, index: Size) -> [u8] { @bytes.chunk(index, group_bytes(@high_bits)) }

inline fn group_bytes(high_bits: HighBits) -> Int { group_size + 8 * high_bits }

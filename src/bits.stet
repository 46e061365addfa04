// Numbers that are packed into bytes.

import cursor/low_bits { bit_at }

// A number this wide can be read with one load, wherever it starts in a byte.
pub type Width = Int where 0 <= it <= 57

// Packed numbers have to be followed by this many spare bytes, since a load takes eight.
pub const spare_bytes = 8

// The number in the bits from `at` on, with the lowest first.
pub spec fn field(bytes: [u8], at: Int, width: Int) -> Int {
  opaque

  claim result >= 0

  low_bits.number_at(bytes, at, width)
}

// Whether two slices have the same numbers, up to the bit `end`.
pub spec fn same_fields(a: [u8], b: [u8], end: Int) -> Bool {
  every at in 0..=end {
    every width in 0..=end - at { field(a, at, width) == field(b, at, width) }
  }
}

// Packs numbers end to end, from the start of a slice of bytes.
pub type Packer { at: Size = 0, waiting: u64 = 0, waiting_bits: Int where 0 <= it < 8 = 0 }

pub fn Packer.new() -> Packer { Packer {} }

// How many bits have been packed.
pub spec fn Packer.position(self) -> Int { 8 * @at + @waiting_bits }

// Whether the packer can go on with these bytes: what's waiting is the last of their bits.
pub spec fn Packer.follows(self, bytes: [u8]) -> Bool {
  @waiting >> @waiting_bits == 0
    and low_bits.word_matches(@waiting, bytes, 8 * @at, 0, @waiting_bits)
}

pub inline fn Packer.push(edit self, edit bytes: [u8], number: u64, width: Width) {
  spec start = (old self).position()
  spec is_sound = (old self).follows(old bytes) and number < 1 << width

  require width <= 56
  claim @position() == start + width
  claim if is_sound { @follows(bytes) and field(bytes, start, width) == number }
  claim if is_sound { same_fields(bytes, old bytes, start) }

  word = @waiting | (number <<% @waiting_bits)
  filled = @waiting_bits + width
  spec before = bytes
  bytes.store_le64(@at, word)
  proof if is_sound {
    stored(before, bytes, @at, @waiting, @waiting_bits, number, width)
  }

  @at += filled / 8
  @waiting = word >> (filled & 56)
  @waiting_bits = filled % 8
}

// Packs `count` numbers of one width. They have to fit in it.
pub inline fn pack_each(edit bytes: [u8], count: Size, width: Width, number: pure fn(Int) -> Int) {
  spec all_fit = every k in 0..count { number(k) < 1 << width }

  require width <= 56
  claim if all_fit {
    every k in 0..count { field(bytes, k * width, width) == number(k) }
  }

  var packer = Packer.new()
  for done in 0..count {
    invariant packer.position() == done * width
    invariant if all_fit { packer.follows(bytes) }
    invariant if all_fit {
      every k in 0..done { field(bytes, k * width, width) == number(k) }
    }

    prove every k in 0..done { k * width + width <= done * width }
    packer.push(edit bytes, u64(number(done)), width)
  }
}

// Returns the number that starts at bit `at`.
pub inline fn number_at(bytes: [u8], at: Int, width: Width) -> Int {
  claim result == field(bytes, at, width)

  word = bytes.load_le64(at >> 3) >> (at & 7)
  proof {
    low_bits.shifted_load_matches(bytes, at)
    low_bits.field_is_number(word, bytes, at, 0, width)
  }

  Int(word & ((u64(1) << width) - 1))
}

// A number reads the same wherever its bytes are copied to.
pub proof fn copy_keeps_field(part: [u8], bytes: [u8], start: Int, at: Int, width: Int) {
  require appears_at(bytes, part, start), 0 <= at, at + width <= 8 * part.size
  claim field(bytes, 8 * start + at, width) == field(part, at, width)

  low_bits.slice_has_same_number(bytes, start, start + part.size, at, width)
}

pub proof fn start_has_same_fields(start: [u8], bytes: [u8]) {
  require start.is_prefix_of(bytes)
  claim same_fields(start, bytes, 8 * start.size)

  prove every at in 0..=8 * start.size {
    every width in 0..=8 * start.size - at { field(start, at, width) == field(bytes, at, width) }
  } by {
    copy_keeps_field(start, bytes, 0, at, width)
  }
}

proof fn stored(
  before: [u8],
  bytes: [u8],
  at: Int,
  waiting: u64,
  used: Int,
  number: u64,
  width: Int,
) {
  spec word = waiting | (number <<% used)
  spec filled = used + width

  require 0 <= used < 8, 0 <= width <= 56, number < 1 << width
  require waiting >> used == 0, low_bits.word_matches(waiting, before, 8 * at, 0, used)
  require has_le64(bytes, at, word), bytes.size == before.size, bytes[..at] == before[..at]

  claim field(bytes, 8 * at + used, width) == number
  claim (word >> (filled & 56)) >> (filled % 8) == 0
  claim low_bits.word_matches(word >> (filled & 56), bytes, 8 * (at + filled / 8), 0, filled % 8)
  claim same_fields(bytes, before, 8 * at + used)

  low_bits.stored_word_matches(word, bytes, at)
  prove (word >> used) & low_bits.low_mask(width) == number by bits
  low_bits.field_is_number(word, bytes, 8 * at, used, width)
  prove (word >> (filled & 56)) >> (filled % 8) == 0 by bits
  prove filled & 56 == 8 * (filled / 8)
  low_bits.right_shift_matches(word, bytes, 8 * at, 64, filled & 56)
  prove every k in 0..used { has_bit(word, k) == has_bit(waiting, k) }
  prove every k in 0..8 * at + used { bit_at(bytes, k) == bit_at(before, k) } by {
    cases k < 8 * at
    prove if k >= 8 * at { has_bit(word, k - 8 * at) == has_bit(waiting, k - 8 * at) }
  }

  prove every start in 0..=8 * at + used {
    every size in 0..=8 * at + used - start {
      field(bytes, start, size) == field(before, start, size)
    }
  } by {
    low_bits.same_bits_give_same_number(bytes, start, before, start, size)
  }
}

// Numbers that are packed into bytes.

part proofs/bits

import cursor/low_bits { bit_at }

// A number this wide can be read with one load, wherever it starts in a byte.
pub type Width = Int where 0 <= it <= 56

// Packed numbers have to be followed by this many spare bytes, since a load takes eight.
pub const spare_bytes = 8

// The number in the bits from `at` on, with the lowest first.
pub spec fn field(bytes: [u8], at: Int, width: Int) -> Int {
  opaque

  claim result >= 0

  low_bits.number_at(bytes, at, width)
}

// Whether two slices have the same numbers, up to the bit `end`.
pub spec fn same_fields(a: [u8], b: [u8], end: Int) -> Bool {
  every at in 0..=end {
    every width in 0..=end - at { field(a, at, width) == field(b, at, width) }
  }
}

// Packs numbers end to end, from the start of a slice of bytes.
pub type Packer { at: Size = 0, waiting: u64 = 0, waiting_bits: Int where 0 <= it < 8 = 0 }

pub fn Packer.new() -> Packer { Packer {} }

// How many bits have been packed.
pub spec fn Packer.position(self) -> Int { 8 * @at + @waiting_bits }

// Whether the packer can go on with these bytes: what's waiting is the last of their bits.
pub spec fn Packer.follows(self, bytes: [u8]) -> Bool {
  @waiting >> @waiting_bits == 0
    and low_bits.word_matches(@waiting, bytes, 8 * @at, 0, @waiting_bits)
}

pub inline fn Packer.push(edit self, edit bytes: [u8], number: u64, width: Width) {
  spec start = (old self).position()
  spec is_sound = (old self).follows(old bytes) and number < 1 << width

  claim @position() == start + width
  claim if is_sound { @follows(bytes) and field(bytes, start, width) == number }
  claim if is_sound { same_fields(bytes, old bytes, start) }

  word = @waiting | (number <<% @waiting_bits)
  filled = @waiting_bits + width
  spec before = bytes
  bytes.store_le64(@at, word)
  proof if is_sound {
    stored(before, bytes, @at, @waiting, @waiting_bits, number, width)
  }

  @at += filled / 8
  @waiting = word >> (filled & 56)
  @waiting_bits = filled % 8
}

// Packs numbers of one width.
pub inline fn pack_each(edit bytes: [u8], numbers: [Int], width: Width) {
  require numbers.size * width / 8 + spare_bytes <= bytes.size
  proved require every number in numbers { 0 <= number < 1 << width }
  claim every k, number in numbers { field(bytes, k * width, width) == number }

  var packer = Packer.new()
  for done, number in numbers {
    invariant packer.position() == done * width and packer.follows(bytes)

    packer.push(edit bytes, u64.wrap(number), width)
  }
}

// Returns the number that starts at bit `at`.
pub inline fn number_at(bytes: [u8], at: Int, width: Width) -> Size {
  claim result == field(bytes, at, width)

  word = bytes.load_le64(at >> 3) >> (at & 7)
  proof {
    low_bits.shifted_load_matches(bytes, at)
    low_bits.field_is_number(word, bytes, at, 0, width)
  }

  Int(word & ((u64(1) << width) - 1))
}

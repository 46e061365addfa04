// Numbers that are packed into bytes.

// A number this wide can be read with one load, wherever it starts in a byte.
pub type Width = Int where 0 <= it <= 57

// Packed numbers have to be followed by this many spare bytes, since a load takes eight.
pub const spare_bytes = 8

// Packs numbers end to end, from the start of a slice of bytes.
pub type Packer { at: Size = 0, waiting: u64 = 0, waiting_bits: Int where 0 <= it < 8 = 0 }

pub fn Packer.new() -> Packer { Packer {} }

// The number has to fit in the width, which can be at most 56.
pub inline fn Packer.push(edit self, edit bytes: [u8], number: u64, width: Width) {
  require width <= 56

  word = @waiting | (number <<% @waiting_bits)
  filled = @waiting_bits + width
  bytes.store_le64(@at, word)
  @at += filled / 8
  @waiting = word >> (filled & 56)
  @waiting_bits = filled % 8
}

// Returns the number that starts at bit `at`.
pub inline fn number_at(bytes: [u8], at: Int, width: Width) -> Int {
  Int((bytes.load_le64(at >> 3) >> (at & 7)) & ((u64(1) << width) - 1))
}

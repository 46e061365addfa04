// Numbers that are packed into bytes, and searches in a row of 256 bits.

// A number this wide can be read with one load, wherever it starts in a byte.
pub type Width = Int where 0 <= it <= 57

// Packed numbers have to be followed by this many spare bytes, since a load takes eight.
pub const spare_bytes = 8

// Packs numbers end to end, from the start of a slice of bytes.
pub type Packer { at: Size = 0, waiting: u64 = 0, waiting_bits: Int where 0 <= it < 8 = 0 }

pub fn Packer.new() -> Packer { Packer {} }

// The number has to fit in the width, which can be at most 56.
pub inline fn Packer.push(edit self, edit bytes: [u8], number: u64, width: Width) {
  require width <= 56

  word = @waiting | (number <<% @waiting_bits)
  filled = @waiting_bits + width
  bytes.store_le64(@at, word)
  @at += filled / 8
  @waiting = word >> (filled & 56)
  @waiting_bits = filled % 8
}

// Returns at least the 57 bits that start at bit `at`.
pub inline fn word_at(bytes: [u8], at: Int) -> u64 { bytes.load_le64(at >> 3) >> (at & 7) }

// Returns the number that starts at bit `at`.
pub inline fn number_at(bytes: [u8], at: Int, width: Width) -> Int {
  Int(word_at(bytes, at) & ((u64(1) << width) - 1))
}

pub type Earlier = Int where 0 <= it < 256

pub inline fn is_one(row: [u8], at: Size) -> Bool {
  require row.size == 32

  at < 256 and (row[at / 8] >> (at % 8)) & 1 == 1
}

// Returns the position of the 0 that has `earlier` others before it. The row has to have one.
pub inline fn find_zero(row: [u8], earlier: Earlier) -> Int {
  require row.size == 32

  var index = 0, left: Int = earlier, so_far = 0
  for k in 0..3 {
    so_far += (~row.load_le64(8 * k)).count_ones()
    index += Int(so_far <= earlier)
    left = Int.wrap(min(u64.wrap(left), u64.wrap(earlier - so_far)))
  }

  64 * index + find_one(~row.load_le64(8 * index), left)
}

// Returns how many 1s in a row follow a position, or 63 if there are more. The row has to start
// with a 0, which stands in for its end.
pub inline fn ones_after(row: [u8], at: Int) -> Int {
  require row.size == 32, 0 <= at < 256

  (word, next) = (row.load_le64(at / 64 * 8), row.load_le64((at / 64 + 1) % 4 * 8))
  rest = ((word >> (at % 64)) >> 1) | (next <<% (63 - at % 64))
  (~rest | (u64(1) << 63)).trailing_zeros()
}

// Returns the position of the 1 that has `earlier` others before it. It adds up the 1s in each byte
// side by side, to find the right byte without a branch.
inline fn find_one(word: u64, earlier: Int) -> Int {
  require 0 <= earlier < 64

  pairs = word -% ((word >> 1) & 0x5555_5555_5555_5555)
  fours = (pairs & 0x3333_3333_3333_3333) +% ((pairs >> 2) & 0x3333_3333_3333_3333)
  totals = ((fours +% (fours >> 4)) & 0x0f0f_0f0f_0f0f_0f0f) *% each_byte
  passed = (((u64(earlier) *% each_byte) | top_bits) -% totals) & top_bits
  shift = 8 * passed.count_ones()
  left = earlier - Int(u8.wrap((totals <<% 8) >> shift))
  shift + Int(ones_in_byte[8 * Int(u8.wrap(word >> shift)) + left])
}

const each_byte: u64 = 0x0101_0101_0101_0101
const top_bits: u64 = 0x8080_8080_8080_8080

// Entry `8 * byte + n` is the position of the byte's 1 that has n others before it.
const ones_in_byte: List<u8> = List.filled_by(8 * 256, entry => {
  var byte = entry / 8
  for _ in 0..entry % 8 { byte &= byte - 1 }
  u8(byte.trailing_zeros())
})

// Numbers stored end to end, each in just the bits that it needs. The reader has to know the
// widths.

pub type Width = Int where 0 <= it <= 63

// `size` counts bits. There's always a spare word, so that any read may look at two.
pub type Packed { words: List<u64>, pub readonly size: Size }

pub fn Packed.new() -> Packed { Packed { words: [0, 0], size: 0 } }

pub fn Packed.push(edit self, number: Int, width: Width) {
  require number >= 0, number >> width == 0

  index = @size / 64
  shift = @size % 64
  @words[index] |= u64(number) <<% shift
  @words[index + 1] |= (u64(number) >> 1) >> (63 - shift)
  @size += width
  if @size / 64 > index { @words.push(0) }
}

// Returns the number that was pushed when the size was `at`.
pub inline fn Packed.read(self, at: Size, width: Width) -> Int {
  shift = at % 64
  bits = (@words[at / 64] >> shift) | ((@words[at / 64 + 1] <<% 1) <<% (63 - shift))
  Int(bits & ((u64(1) << width) - 1))
}

// Starts to fetch the memory for a read at this position.
pub inline fn Packed.prefetch(self, at: Size) { @words.prefetch(at / 64) }

pub fn Packed.shrink_to_fit(edit self) { @words.shrink_to_fit() }

pub fn Packed.size_in_bytes(self) -> Int { 8 * @words.size }

// The lemmas for bits.stet.

part of bits

// A number reads the same wherever its bytes are copied to.
pub proof fn copy_keeps_field(part: [u8], bytes: [u8], start: Int, at: Int, width: Int) {
  require appears_at(bytes, part, start), 0 <= at, at + width <= 8 * part.size
  claim field(bytes, 8 * start + at, width) == field(part, at, width)
}

pub proof fn start_has_same_fields(start: [u8], bytes: [u8]) {
  require start.is_prefix_of(bytes)
  claim same_fields(start, bytes, 8 * start.size)
}

proof fn stored(
  before: [u8],
  bytes: [u8],
  at: Int,
  waiting: u64,
  used: Int,
  number: u64,
  width: Int,
) {
  spec word = waiting | (number <<% used)
  spec filled = used + width

  require 0 <= used < 8, 0 <= width <= 56, number < 1 << width
  require waiting >> used == 0, low_bits.word_matches(waiting, before, 8 * at, 0, used)
  require has_le64(bytes, at, word), bytes.size == before.size, bytes[..at] == before[..at]

  claim field(bytes, 8 * at + used, width) == number
  claim (word >> (filled & 56)) >> (filled % 8) == 0
  claim low_bits.word_matches(word >> (filled & 56), bytes, 8 * (at + filled / 8), 0, filled % 8)
  claim same_fields(bytes, before, 8 * at + used)

  low_bits.stored_word_matches(word, bytes, at)
  prove (word >> used) & low_bits.low_mask(width) == number by bits
  low_bits.field_is_number(word, bytes, 8 * at, used, width)
  prove (word >> (filled & 56)) >> (filled % 8) == 0 by bits
  prove every k in 0..8 * at + used { bit_at(bytes, k) == bit_at(before, k) }
}

// The numbers in a word are there once it has been stored, and those before it stay.
pub proof fn store_keeps_fields(before: [u8], bytes: [u8], at: Int, word: u64) {
  require has_le64(bytes, at, word), bytes.size == before.size, bytes[..at] == before[..at]
  claim same_fields(bytes, before, 8 * at)
  claim every start in 0..64 {
    every width in 0..=min(64 - start, 63) {
      field(bytes, 8 * at + start, width) == (word >> start) & ((u64(1) <<% width) -% 1)
    }
  }

  start_has_same_fields(bytes[..at], bytes)
  start_has_same_fields(bytes[..at], before)
  prove every start in 0..64 {
    every width in 0..=min(64 - start, 63) {
      field(bytes, 8 * at + start, width) == (word >> start) & ((u64(1) <<% width) -% 1)
    }
  } by {
    low_bits.field_is_number(word, bytes, 8 * at, start, width)
  }
}

pub proof fn byte_is_field(bytes: [u8], at: Int) {
  require 0 <= at < bytes.size
  claim field(bytes, 8 * at, 8) == bytes[at]
}

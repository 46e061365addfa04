// The lemmas for pages.stet.

part of pages

// What a search reads, in terms of the bytes that it reads it from.
proof fn has_parts(page: Page, tails: [u8], ticks: [Int]) {
  spec width = min(Int(page.bytes[tail_width_at]), 56)
  spec widths = (page.lead_width, TailWidth(width))
  spec at = bytes_per_bit * page.bytes.load_le16(widths_before_at)

  require page.has_ticks(tails, ticks)

  claim page.bytes[tail_width_at] <= 56
    and fit(ticks, widths)
    and at + bytes_per_bit * width + bits.spare_bytes <= tails.size
  claim every bucket in 0..bucket_count {
    is_end(ticks, widths, bucket, page.bytes[ends_at + bucket])
  }

  claim every k in 0..page_size {
    field(page.bytes, 8 * leads_at + k * page.lead_width, page.lead_width)
      == lead_of(ticks[k], widths)
  }

  claim every k in 0..page_size {
    field(tails, 8 * at + k * width, width) == ticks[k] % (1 << width)
  }

  own = page.bytes[..size_in_bytes(page.lead_width)]
  copy_keeps_packed(own[leads_at..], page.bytes, leads_at, page.lead_width, ticks, widths.1)
  copy_keeps_packed(
    tails[..tails.size - bits.spare_bytes][at..at + bytes_per_bit * width],
    tails,
    at,
    widths.1,
    ticks,
    0,
  )
}

proof fn copy_keeps_packed(
  packed: [u8],
  bytes: [u8],
  at: Int,
  width: TailWidth,
  ticks: [Int],
  shift: TailWidth,
) {
  require is_packed(packed, width, ticks, shift),
    appears_at(bytes, packed, at),
    ticks.size >= page_size
  claim every k in 0..page_size {
    field(bytes, 8 * at + k * width, width) == (ticks[k] >> shift) % (1 << width)
  } by {
    bits.copy_keeps_field(packed, bytes, at, k * width, width)
  }
}

proof fn starts_packed(bytes: [u8], width: TailWidth, ticks: [Int], shift: TailWidth) {
  require bytes.size >= bytes_per_bit * width, ticks.size >= page_size
  require every k in 0..page_size {
    field(bytes, k * width, width) == (ticks[k] >> shift) % (1 << width)
  }

  claim is_packed(bytes[..bytes_per_bit * width], width, ticks, shift)
}

proof fn packs_low_bytes(
  bytes: [u8],
  low_bytes: [u8; page_size],
  width: LeadWidth,
  ticks: [Int],
  shift: TailWidth,
) {
  require bytes.size >= bytes_per_bit * width, ticks.size >= page_size
  require every k in 0..page_size {
    field(bytes, k * width, width) == low_bytes[k] % (1 << width)
  }

  require every k in 0..page_size { low_bytes[k] == (ticks[k] >> shift) % 256 }
  claim is_packed(bytes[..bytes_per_bit * width], width, ticks, shift)

  prove every k in 0..page_size {
    (ticks[k] >> shift) % 256 % (1 << width) == (ticks[k] >> shift) % (1 << width)
  }
}

proof fn eight_more_packed(
  before: [u8],
  out: [u8],
  numbers: [u8; page_size],
  width: LeadWidth,
  k: Int,
  word: u64,
) {
  require 0 <= k < page_size / 8, is_squeezed(word, numbers.load_le64(8 * k), width)
  require has_le64(out, k * width, word),
    out.size == before.size,
    out[..k * width] == before[..k * width]
  require every done in 0..8 * k {
    field(before, done * width, width) == numbers[done] % (1 << width)
  }

  claim every done in 0..8 * k + 8 {
    field(out, done * width, width) == numbers[done] % (1 << width)
  }

  bits.store_keeps_fields(before, out, k * width, word)
  prove every done in 0..8 * k {
    field(out, done * width, width) == field(before, done * width, width)
  }

  prove every done in 8 * k..8 * k + 8 {
    field(out, done * width, width) == numbers[done] % (1 << width)
  } by {
    place = done - 8 * k
    prove field(out, 8 * (k * width) + place * width, width)
      == (word >> (place * width)) & ((u64(1) <<% width) -% 1)
    prove u8.wrap(numbers.load_le64(8 * k) >> (8 * place)) == numbers[done]
    masks_low_byte(numbers.load_le64(8 * k) >> (8 * place), width)
  }
}

proof fn masks_low_byte(word: u64, width: LeadWidth) {
  claim word & ((u64(1) <<% width) -% 1) == u8.wrap(word) % (1 << width)
}

proof fn keeps_order(a: Int, b: Int, widths: Widths) {
  require 0 <= a <= b
  claim 0 <= bucket_of(a, widths) <= bucket_of(b, widths)
}

proof fn compares_by_parts(a: Int, b: Int, widths: Widths) {
  spec tail_size = 1 << widths.1

  require 0 <= a, 0 <= b, bucket_of(a, widths) == bucket_of(b, widths)

  claim (a < b)
    == (lead_of(a, widths) < lead_of(b, widths)
      or (lead_of(a, widths) == lead_of(b, widths) and a % tail_size < b % tail_size))
}

proof fn finds_bucket(ticks: [Int], widths: Widths, wanted: Int, start: Int, end: Int) {
  spec bucket = bucket_of(wanted, widths)

  require fit(ticks, widths), 0 < wanted <= ticks[page_size], is_end(ticks, widths, bucket, end)
  require if bucket == 0 { start == 0 } else { is_end(ticks, widths, bucket - 1, start) }

  claim is_bucket(ticks, widths, wanted, start, end)

  prove every later in 0..page_size {
    every earlier in 0..=later {
      0 <= bucket_of(ticks[earlier], widths) <= bucket_of(ticks[later], widths)
    }
  }

  if start > 0 and ticks[start - 1] >= wanted { keeps_order(wanted, ticks[start - 1], widths) }
}

proof fn buckets_ascend(ticks: [Int], widths: Widths) {
  require fit(ticks, widths)
  claim every later in 0..=page_size {
    every earlier in 0..=later {
      0 <= bucket_of(ticks[earlier], widths) <= bucket_of(ticks[later], widths)
    }
  }
}

proof fn is_its_parts(ticks: Int, widths: Widths) {
  spec coarse = (bucket_of(ticks, widths) << widths.0) + lead_of(ticks, widths)

  require ticks >= 0

  claim coarse == ticks >> widths.1 and (coarse << widths.1) + ticks % (1 << widths.1) == ticks
}

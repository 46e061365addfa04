// A page has the times of 128 calls.
//
// A call's ticks since the page's first are split in three. The highest bits choose one of 32
// buckets. The next few are its *lead*, and with those a search nearly always has its answer. The
// rest are its *tail*, which is as wide as the page needs, and is kept elsewhere.

part proofs/pages

import masks
import ./bits { field }
import ./ticks { Tick, is_multiple }

pub const page_size = 128
const bucket_count = 32

// Each bit of width makes a page's leads or tails this many bytes longer.
pub const bytes_per_bit = page_size / 8

// All of a log's leads have one width, so that its pages have one size.
pub type LeadWidth = Int where 0 <= it <= 8
type Bucket = Int where 0 <= it < bucket_count
pub type TailWidth = Int where 0 <= it <= 56
pub type Widths = (LeadWidth, TailWidth)

// A page starts with its first time, the total of the tail widths before it in its chapter, and its
// own tail width. Then comes a byte for each bucket, which counts the calls up to the bucket's end,
// and then the leads.
const widths_before_at = 8
const tail_width_at = 10
const ends_at = 11
const leads_at = ends_at + bucket_count

// A search compares this many leads at once. A bucket seldom has as many.
pub const compared = 32

// `bytes` starts with the page, and goes on for at least `compared` bytes after it.
pub data Page { bytes: [u8], lead_width: LeadWidth }
  where bytes.size >= leads_at + bytes_per_bit * lead_width + compared

// Whether a page and its chapter's tails have these ticks: each call's since the first, and then
// those of the next page's first.
pub spec fn is_page(
  page: [u8],
  tails: [u8],
  lead_width: LeadWidth,
  first: Int,
  ticks: [Int],
) -> Bool {
  opaque

  page.size == size_in_bytes(lead_width)
    and page[tail_width_at] <= 56
    and is_head(
      page,
      (lead_width, TailWidth(page[tail_width_at])),
      page.load_le16(widths_before_at),
      first,
      ticks,
    )
    and has_tails(
      tails,
      bytes_per_bit * page.load_le16(widths_before_at),
      TailWidth(page[tail_width_at]),
      ticks,
    )
}

// Whether ticks are in order from 0, and each has a bucket.
pub spec fn fit(ticks: [Int], widths: Widths) -> Bool {
  ticks.size == page_size + 1
    and ticks[0] == 0
    and (every later in 0..ticks.size {
      every earlier in 0..=later { ticks[earlier] <= ticks[later] }
    })
    and ticks[page_size] < 1 << 61
    and bucket_of(ticks[page_size], widths) < bucket_count
}

// Whether just so many of a page's calls are less than `wanted` ticks after its first.
pub spec fn is_place(ticks: [Int], wanted: Int, calls: Int) -> Bool {
  0 < calls <= page_size and calls < ticks.size and ticks[calls - 1] < wanted <= ticks[calls]
}

pub inline fn size_in_bytes(lead_width: LeadWidth) -> Int { leads_at + bytes_per_bit * lead_width }

// Returns the width that lead and tail need together, if the next page starts so many ticks later.
pub inline fn width_for(span: Int) -> TailWidth {
  require 0 <= span <= 1 << 60
  claim span >> result < bucket_count

  TailWidth((span / bucket_count).bit_width())
}

// Returns the first time of the page that starts at this byte.
pub inline fn first_micros(bytes: [u8], at: Int) -> Int {
  require 0 <= at <= bytes.size - 8

  Int.wrap(bytes.load_le64(at))
}

// Returns how many of the page's calls are less than `wanted` ticks after its first. That can't be
// later than the next page's first. The tails of the page's chapter start at `chapter_at`.
pub inline fn Page.calls_before(
  self,
  wanted: Int,
  tails: [u8],
  chapter_at: Size,
  ticks: ProofOnly<List<Int>>,
) -> Int {
  require wanted >= 1
  proved require chapter_at <= tails.size
    and @has_ticks(tails[chapter_at..], ticks)
    and wanted <= ticks[page_size]
  claim is_place(ticks, wanted, result)

  proof has_parts(self, tails[chapter_at..], ticks)
  tail_width = @tail_width()
  spec widths = (@lead_width, tail_width)
  coarse = wanted >> tail_width
  proof keeps_order(wanted, ticks[page_size], widths)
  bucket = Bucket(coarse >> @lead_width)
  start = Int(@bytes[ends_at + bucket - 1]) * Int(bucket > 0)
  end = Int(@bytes[ends_at + bucket])
  proof finds_bucket(ticks, widths, wanted, start, end)
  if @lead_width == 8 and 0 <= end - start < compared {
    leads = @bytes[leads_at + start..leads_at + start + compared]
    lead = u8.wrap(coarse)
    below = first_at_least(leads, end - start, lead)
    prove every k in 0..end - start { leads[k] == lead_of(ticks[start + k], widths) } by {
      bits.byte_is_field(@bytes, leads_at + start + k)
    }

    prove lead == lead_of(wanted, widths)
    proof {
      if below > 0 { compares_by_parts(ticks[start + below - 1], wanted, widths) }
    }

    if (below == end - start) | (leads[below] != lead) { return start + below }
  }

  @search_bucket(wanted, tails[chapter_at..], start, end, ticks)
}

// Returns each call's ticks since the page's first. `tails` starts with those of its chapter.
pub inline fn Page.unpack(self, tails: [u8], ticks: ProofOnly<List<Int>>) -> [Int; page_size] {
  proved require @has_ticks(tails, ticks)
  claim result == ticks[..page_size]

  proof has_parts(self, tails, ticks)
  width = @tail_width()
  tails_at = 8 * bytes_per_bit * Int(@bytes.load_le16(widths_before_at))
  spec widths = (@lead_width, width)
  buckets = @buckets(ticks, proof_only(width))
  var unpacked = [0; page_size]
  for call in 0..page_size {
    proof is_its_parts(ticks[call], widths)
    lead = bits.number_at(@bytes, 8 * leads_at + call * @lead_width, @lead_width)
    tail = bits.number_at(tails, tails_at + call * width, width)
    prove lead == lead_of(ticks[call], widths) and tail == ticks[call] % (1 << width)
    unpacked[call] = (((Int(buckets[call]) << @lead_width) + lead) << width) + tail
  }

  unpacked
}

// Writes a page for these times, and their tails, which have to be followed by spare bytes.
pub inline fn write(
  times: [Moment],
  tick: Tick,
  widths: Widths,
  widths_before: u16,
  edit page: [u8],
  edit tails: [u8],
  ticks: ProofOnly<List<Int>>,
) {
  require times.size >= page_size, page.size == size_in_bytes(widths.0)
  require tails.size >= bytes_per_bit * widths.1 + bits.spare_bytes
  proved require fit(ticks, widths) and are_ticks(ticks, times, tick.micros)
  claim is_head(page, widths, widths_before, times[0].micros(), ticks)
  claim is_packed(tails[..bytes_per_bit * widths.1], widths.1, ticks, 0)

  (lead_width, tail_width) = widths
  prove every k in 0..page_size { bucket_of(ticks[k], widths) < bucket_count }

  coarse = if tail_width <= 8 {
    write_narrow_tails(times, tick, tail_width, edit tails, ticks)
  } else {
    write_wide_tails(times, tick, tail_width, edit tails, ticks)
  }

  var leads = [u8(0); page_size], buckets = [u8(0); page_size]
  for k in 0..page_size {
    invariant every done in 0..k {
      leads[done] == (ticks[done] >> tail_width) % 256
        and buckets[done] == bucket_of(ticks[done], widths)
    }

    leads[k] = u8.wrap(coarse[k])
    buckets[k] = u8.wrap(coarse[k] >> lead_width)
  }

  prove every later in 0..page_size {
    every earlier in 0..=later { buckets[earlier] <= buckets[later] }
  } by {
    keeps_order(ticks[earlier], ticks[later], widths)
  }

  ends = ends_of(buckets)
  write_leads(leads, lead_width, edit page[leads_at..], ticks, proof_only(tail_width))
  write_header(times[0].micros(), widths_before, tail_width, ends, edit page[..leads_at])
}

// Whether these times are so many ticks after the first of them.
pub spec fn are_ticks(ticks: [Int], times: [Moment], micros_per_tick: Int) -> Bool {
  ticks.size >= page_size and times.size >= page_size and every k in 0..page_size {
    is_so_many(times[k].micros() - times[0].micros(), ticks[k], micros_per_tick)
  }
}

pub spec fn is_so_many(micros: Int, count: Int, micros_per_tick: Int) -> Bool {
  micros_per_tick > 0 and is_multiple(micros, micros_per_tick) and count == micros / micros_per_tick
}

inline fn Page.tail_width(self) -> TailWidth { TailWidth(@bytes[tail_width_at]) }

// Returns each call's bucket, which is the one after the last that ends before the call.
inline fn Page.buckets(
  self,
  ticks: ProofOnly<List<Int>>,
  tail_width: ProofOnly<TailWidth>,
) -> [u8; page_size] {
  spec widths = (@lead_width, tail_width)

  proved require fit(ticks, widths)
  proved require every bucket in 0..bucket_count {
    is_end(ticks, widths, bucket, @bytes[ends_at + bucket])
  }

  claim every call in 0..page_size { result[call] == bucket_of(ticks[call], widths) }

  proof buckets_ascend(ticks, widths)
  var buckets = [u8(0); page_size]
  for bucket in 0..bucket_count {
    invariant every call in 0..page_size {
      buckets[call] == min(bucket_of(ticks[call], widths), bucket)
    }

    end = @bytes[ends_at + bucket]
    for call in 0..page_size {
      buckets[call] = if end <= u8(call) { u8(bucket + 1) } else { buckets[call] }
    }
  }

  buckets
}

// Returns the first of `size` leads that's at least this one, or else `size`.
inline fn first_at_least(leads: [u8], size: Int, lead: u8) -> Int {
  require leads.size == compared, 0 <= size < compared
  claim 0 <= result <= size
    and (result == size or leads[result] >= lead)
    and (result == 0 or leads[result - 1] < lead)

  marked = masks.bitmask_x32(k => leads[k] >= lead) | (u32(1) << size)
  masks.first_set_bit(marked)
}

// Goes through a bucket's calls one by one, and reads a tail if the lead doesn't settle it.
inline fn Page.search_bucket(
  self,
  wanted: Int,
  tails: [u8],
  start: Int,
  end: Int,
  ticks: ProofOnly<List<Int>>,
) -> Int {
  require wanted >= 1
  proved require @has_ticks(tails, ticks) and @bytes[tail_width_at] <= 56
  proved require is_bucket(
    ticks,
    (@lead_width, TailWidth(@bytes[tail_width_at])),
    wanted,
    start,
    end,
  )
  claim is_place(ticks, wanted, result)

  proof has_parts(self, tails, ticks)
  width = @tail_width()
  spec widths = (@lead_width, width)
  tails_at = 8 * bytes_per_bit * Int(@bytes.load_le16(widths_before_at))
  (lead, tail) = ((wanted >> width) & ((1 << @lead_width) - 1), wanted & ((1 << width) - 1))
  prove lead == lead_of(wanted, widths) and tail == wanted % (1 << width)
  for call in start..end {
    invariant call == 0 or ticks[call - 1] < wanted

    proof compares_by_parts(ticks[call], wanted, widths)
    its_lead = bits.number_at(@bytes, 8 * leads_at + call * @lead_width, @lead_width)
    prove its_lead == lead_of(ticks[call], widths)
    if its_lead < lead { continue }
    if its_lead > lead or tail == 0 { return call }
    if bits.number_at(tails, tails_at + call * width, width) >= tail { return call }
  }

  end
}

// Writes the tails, and returns what's left of each call's ticks. This is the usual case, which
// works in vectors.
inline fn write_narrow_tails(
  times: [Moment],
  tick: Tick,
  width: LeadWidth,
  edit tails: [u8],
  ticks: ProofOnly<List<Int>>,
) -> [u16; page_size] {
  require times.size >= page_size, tails.size >= bytes_per_bit * width + bits.spare_bytes
  proved require are_ticks(ticks, times, tick.micros)
    and every k in 0..page_size { 0 <= ticks[k] >> width < 1 << 13 }
  claim is_packed(tails[..bytes_per_bit * width], width, ticks, 0)
  claim every k in 0..page_size { result[k] == ticks[k] >> width }

  var low_bytes = [u8(0); page_size], coarse = [u16(0); page_size]
  for k in 0..page_size {
    low_bits = tick.low_bits_between(times[0], times[k])
    low_bytes[k] = u8.wrap(low_bits)
    coarse[k] = u16.wrap(low_bits >> width)
  }

  pack(low_bytes, width, edit tails)
  proof packs_low_bytes(tails, low_bytes, width, ticks, 0)
  coarse
}

inline fn write_wide_tails(
  times: [Moment],
  tick: Tick,
  width: TailWidth,
  edit tails: [u8],
  ticks: ProofOnly<List<Int>>,
) -> [u16; page_size] {
  require times.size >= page_size, tails.size >= bytes_per_bit * width + bits.spare_bytes
  proved require are_ticks(ticks, times, tick.micros)
    and every k in 0..page_size { 0 <= ticks[k] >> width < 1 << 13 }
  claim is_packed(tails[..bytes_per_bit * width], width, ticks, 0)
  claim every k in 0..page_size { result[k] == ticks[k] >> width }

  var low_bits = [0; page_size], coarse = [u16(0); page_size]
  for k in 0..page_size {
    count = tick.between(times[0], times[k])
    low_bits[k] = count & ((1 << width) - 1)
    coarse[k] = u16.wrap(count >> width)
  }

  bits.pack_each(edit tails, low_bits, width)
  proof starts_packed(tails, width, ticks, 0)
  coarse
}

inline fn write_leads(
  leads: [u8; page_size],
  width: LeadWidth,
  edit out: [u8],
  ticks: ProofOnly<List<Int>>,
  shift: ProofOnly<TailWidth>,
) {
  require out.size == bytes_per_bit * width
  proved require ticks.size >= page_size
    and every k in 0..page_size { ticks[k] >= 0 and leads[k] == (ticks[k] >> shift) % 256 }
  claim is_packed(out, width, ticks, shift)

  if width == 8 {
    out.copy_from(leads)

    return
  }

  var packed = [u8(0); page_size + bits.spare_bytes]
  pack(leads, width, edit packed)
  proof packs_low_bytes(packed, leads, width, ticks, shift)
  out.copy_from(packed[..bytes_per_bit * width])
}

inline fn write_header(
  first: Int,
  widths_before: u16,
  tail_width: TailWidth,
  ends: [u8; bucket_count],
  edit out: [u8],
) {
  require out.size == leads_at
  claim first_micros(out, 0) == first and out.load_le16(widths_before_at) == widths_before
  claim out[tail_width_at] == tail_width and out[ends_at..] == ends

  out.store_le64(0, u64.wrap(first))
  out.store_le16(widths_before_at, widths_before)
  out[tail_width_at] = u8(tail_width)
  out[ends_at..].copy_from(ends)
}

// Returns how many calls are in each bucket or before it.
inline fn ends_of(buckets: [u8; page_size]) -> [u8; bucket_count] {
  proved require is_sorted(buckets)
  claim every bucket in 0..bucket_count { is_near_end(buckets, bucket, result[bucket], 0) }

  (first, second) = (ends_in_half(buckets[..64]), ends_in_half(buckets[64..]))
  var ends = [u8(0); bucket_count]
  for bucket in 0..bucket_count { ends[bucket] = first[bucket] +% second[bucket] }

  ends
}

// The buckets' binary searches run side by side.
inline fn ends_in_half(sorted: [u8]) -> [u8; bucket_count] {
  require sorted.size == 64
  proved require is_sorted(sorted)
  claim every bucket in 0..bucket_count { is_near_end(sorted, bucket, result[bucket], 0) }

  var buckets = [u8(0); 64], passed = [u8(0); bucket_count]
  for k in 0..64 { buckets[k] = sorted[k] }
  for round, step in [u8(32), 16, 8, 4, 2, 1, 1] {
    invariant every bucket in 0..bucket_count {
      is_near_end(buckets, bucket, passed[bucket], 64 >> round)
    }

    for bucket in 0..bucket_count {
      is_past = buckets[(passed[bucket] +% (step -% 1)) % 64] <= u8(bucket)
      passed[bucket] +%= if is_past { step } else { 0 }
    }
  }

  passed
}

// Packs the low bits of each byte. Eight of them make a whole number of bytes.
inline fn pack(numbers: [u8; page_size], width: LeadWidth, edit out: [u8]) {
  require out.size >= bytes_per_bit * width + bits.spare_bytes
  claim every k in 0..page_size { field(out, k * width, width) == numbers[k] % (1 << width) }

  if width == 0 { return }
  var words = [u64(0); page_size / 8]
  for k in 0..page_size / 8 { words[k] = squeezed(numbers.load_le64(8 * k), width) }

  for k, word in words {
    spec before = out
    out.store_le64(k * width, word)
    proof eight_more_packed(before, out, numbers, width, k, word)
  }
}

// Moves the low bits of a word's bytes together.
inline fn squeezed(bytes: u64, width: LeadWidth) -> u64 {
  claim is_squeezed(result, bytes, width) by { cases width }

  ones = bytes & (0x0101_0101_0101_0101 *% ((u64(1) << width) - 1))
  twos = (ones & 0x00ff_00ff_00ff_00ff) | ((ones & 0xff00_ff00_ff00_ff00) >> (8 - width))
  fours = (twos & 0x0000_ffff_0000_ffff) | ((twos & 0xffff_0000_ffff_0000) >> (16 - 2 * width))
  (fours & 0xffff_ffff) | ((fours & 0xffff_ffff_0000_0000) >> (32 - 4 * width))
}

spec fn is_squeezed(word: u64, bytes: u64, width: LeadWidth) -> Bool {
  mask = (u64(1) <<% width) -% 1
  every k in 0..8 { (word >> (k * width)) & mask == (bytes >> (8 * k)) & mask }
}

spec fn bucket_of(ticks: Int, widths: Widths) -> Int { (ticks >> widths.1) >> widths.0 }

spec fn lead_of(ticks: Int, widths: Widths) -> Int { (ticks >> widths.1) % (1 << widths.0) }

spec fn is_sorted(buckets: [u8]) -> Bool {
  every later in 0..buckets.size {
    every earlier in 0..=later { buckets[earlier] <= buckets[later] }
  }
}

// Whether a bucket ends at `passed`, or at most `room` calls later.
spec fn is_near_end(buckets: [u8], bucket: Int, passed: Int, room: Int) -> Bool {
  0 <= passed <= passed + room <= buckets.size
    and (passed == 0 or buckets[passed - 1] <= bucket)
    and (passed + room == buckets.size or buckets[passed + room] > bucket)
}

spec fn is_end(ticks: [Int], widths: Widths, bucket: Int, end: Int) -> Bool {
  0 <= end <= page_size
    and ticks.size >= page_size
    and (end == 0 or bucket_of(ticks[end - 1], widths) <= bucket)
    and (end == page_size or bucket_of(ticks[end], widths) > bucket)
}

// Whether the calls `start..end` are those in the bucket of `wanted`.
spec fn is_bucket(ticks: [Int], widths: Widths, wanted: Int, start: Int, end: Int) -> Bool {
  0 <= start <= end <= page_size
    and ticks.size == page_size + 1
    and (start == 0 or ticks[start - 1] < wanted)
    and wanted <= ticks[end]
    and every k in start..end { bucket_of(ticks[k], widths) == bucket_of(wanted, widths) }
}

// Whether some bytes are just `width` bits of each call's ticks, from the bit `shift` up.
pub spec fn is_packed(bytes: [u8], width: TailWidth, ticks: [Int], shift: TailWidth) -> Bool {
  opaque

  bytes.size == bytes_per_bit * width and ticks.size >= page_size and every k in 0..page_size {
    field(bytes, k * width, width) == (ticks[k] >> shift) % (1 << width)
  }
}

// Whether a page has all of these ticks but their tails.
pub spec fn is_head(
  page: [u8],
  widths: Widths,
  widths_before: Int,
  first: Int,
  ticks: [Int],
) -> Bool {
  page.size == size_in_bytes(widths.0)
    and fit(ticks, widths)
    and first_micros(page, 0) == first
    and page.load_le16(widths_before_at) == widths_before
    and page[tail_width_at] == widths.1
    and (every bucket in 0..bucket_count { is_end(ticks, widths, bucket, page[ends_at + bucket]) })
    and is_packed(page[leads_at..], widths.0, ticks, widths.1)
}

spec fn has_tails(tails: [u8], at: Int, width: TailWidth, ticks: [Int]) -> Bool {
  0 <= at
    and at + bytes_per_bit * width <= tails.size
    and is_packed(tails[at..at + bytes_per_bit * width], width, ticks, 0)
}

// The tails have to be followed by spare bytes.
pub spec fn Page.has_ticks(self, tails: [u8], ticks: [Int]) -> Bool {
  ticks.size == page_size + 1
    and tails.size >= bits.spare_bytes
    and is_page(
      @bytes[..size_in_bytes(@lead_width)],
      tails[..tails.size - bits.spare_bytes],
      @lead_width,
      first_micros(@bytes, 0),
      ticks,
    )
}

// A page has the times of 128 calls.
//
// A call's ticks since the page's first are split in three. The highest bits choose one of 32
// buckets. The next few are its *lead*, and with those a search nearly always has its answer. The
// rest are its *tail*, which is as wide as the page needs, and is kept elsewhere.

import masks
import ./bits
import ./ticks { Tick }

pub const page_size = 128
const bucket_count = 32

// Each bit of width makes a page's leads or tails this many bytes longer.
pub const bytes_per_bit = page_size / 8

// All of a log's leads have one width, so that its pages have one size.
pub type LeadWidth = Int where 0 <= it <= 8
type Bucket = Int where 0 <= it < bucket_count
pub type TailWidth = Int where 0 <= it <= 56

// A page starts with its first time, the total of the tail widths before it in its chapter, and its
// own tail width. Then comes a byte for each bucket, which counts the calls up to the bucket's end,
// and then the leads.
const widths_before_at = 8
const tail_width_at = 10
const ends_at = 11
const leads_at = ends_at + bucket_count

// A search compares this many leads at once. A bucket seldom has as many.
const compared = 32

// `bytes` starts with the page, and goes on for at least `compared` bytes after it.
pub data Page { bytes: [u8], lead_width: LeadWidth } where bytes.size >= leads_at

pub inline fn size_in_bytes(lead_width: LeadWidth) -> Int { leads_at + bytes_per_bit * lead_width }

// Returns the width that lead and tail need together, if the next page starts so many ticks later.
pub inline fn width_for(span: Int) -> Int { (span / bucket_count).bit_width() }

// Returns the first time of the page that starts at this byte.
pub inline fn first_micros(bytes: [u8], at: Int) -> Int { Int.wrap(bytes.load_le64(at)) }

// Returns how many of the page's calls are less than `ticks` after its first. That can't be later
// than the next page's first. The tails of the page's chapter start at `chapter_at`.
pub inline fn Page.calls_before(self, ticks: Int, tails: [u8], chapter_at: Size) -> Int {
  require ticks >= 1

  coarse = u64(ticks) >> @tail_width()
  bucket = Bucket(coarse >> @lead_width)
  start = Int(@bytes[ends_at + bucket - 1]) * Int(bucket > 0)
  size = Int(@bytes[ends_at + bucket]) - start
  if @lead_width == 8 and 0 <= size < compared {
    leads = @bytes[leads_at + start..leads_at + start + compared]
    lead = u8.wrap(coarse)
    below = (masks.bitmask_x32(k => leads[k] >= lead) | (u32(1) << size)).trailing_zeros()
    if (below == size) | (leads[below] != lead) { return start + below }
  }

  @search_bucket(ticks, tails[chapter_at..], start, start + size)
}

// Writes a page for these times, and their tails, which have to be followed by spare bytes.
pub inline fn write(
  times: [Moment],
  tick: Tick,
  widths: (LeadWidth, TailWidth),
  widths_before: u16,
  edit page: [u8],
  edit tails: [u8],
) {
  require times.size >= page_size, page.size == size_in_bytes(widths.0)

  (lead_width, tail_width) = widths
  var coarse = [u16(0); page_size]
  if tail_width <= 8 {
    // This is the usual case, which works in vectors.
    var low_bytes = [u8(0); page_size]
    for k in 0..page_size {
      ticks = tick.low_bits_between(times[0], times[k])
      low_bytes[k] = u8.wrap(ticks)
      coarse[k] = u16(ticks >> tail_width)
    }

    pack(low_bytes, tail_width, edit tails)
  } else {
    var ticks = [0; page_size]
    for k in 0..page_size {
      ticks[k] = tick.between(times[0], times[k])
      coarse[k] = u16(ticks[k] >> tail_width)
    }

    bits.pack_each(edit tails, page_size, tail_width, k => ticks[k] & ((1 << tail_width) - 1))
  }

  var leads = [u8(0); page_size], buckets = [u8(0); page_size], ends = [u8(0); bucket_count]
  for k in 0..page_size {
    leads[k] = u8.wrap(coarse[k])
    buckets[k] = u8(coarse[k] >> lead_width)
  }

  for half in 0..2 { add_ends(buckets[64 * half..64 * half + 64], edit ends) }
  page.store_le64(0, u64.wrap(times[0].micros()))
  page.store_le16(widths_before_at, widths_before)
  page[tail_width_at] = u8(tail_width)
  page[ends_at..leads_at].copy_from(ends)

  if lead_width == 8 {
    page[leads_at..].copy_from(leads)
  } else {
    var packed = [u8(0); page_size + bits.spare_bytes]
    pack(leads, lead_width, edit packed)
    page[leads_at..].copy_from(packed[..bytes_per_bit * lead_width])
  }
}

inline fn Page.tail_width(self) -> TailWidth { TailWidth(@bytes[tail_width_at]) }

// Goes through a bucket's calls one by one, and reads a tail if the lead doesn't settle it.
inline fn Page.search_bucket(self, ticks: Int, tails: [u8], start: Int, end: Int) -> Int {
  width = @tail_width()
  tails_at = 8 * bytes_per_bit * Int(@bytes.load_le16(widths_before_at))
  (lead, tail) = ((ticks >> width) & ((1 << @lead_width) - 1), ticks & ((1 << width) - 1))
  for call in start..end {
    its_lead = bits.number_at(@bytes, 8 * leads_at + call * @lead_width, @lead_width)
    if its_lead < lead { continue }
    if its_lead > lead or tail == 0 { return call }
    if bits.number_at(tails, tails_at + call * width, width) >= tail { return call }
  }

  end
}

// Adds to each bucket's end the calls that are in it or before it. The buckets' binary searches
// run side by side.
inline fn add_ends(sorted: [u8], edit ends: [u8; bucket_count]) {
  require sorted.size == 64

  var buckets = [u8(0); 64], passed = [u8(0); bucket_count]
  for k in 0..64 { buckets[k] = sorted[k] }
  for step in [u8(32), 16, 8, 4, 2, 1, 1] {
    for bucket in 0..bucket_count {
      passed[bucket] += if buckets[(passed[bucket] + (step - 1)) % 64] <= u8(bucket) {
        step
      } else {
        0
      }
    }
  }

  for bucket in 0..bucket_count { ends[bucket] += passed[bucket] }
}

// Packs the low bits of each byte. Eight of them make a whole number of bytes.
inline fn pack(numbers: [u8; page_size], width: LeadWidth, edit out: [u8]) {
  require out.size >= bytes_per_bit * width + bits.spare_bytes

  if width == 0 { return }
  var words = [u64(0); page_size / 8]
  for k in 0..page_size / 8 {
    ones = numbers.load_le64(8 * k) & (0x0101_0101_0101_0101 *% ((u64(1) << width) - 1))
    twos = (ones & 0x00ff_00ff_00ff_00ff) | ((ones & 0xff00_ff00_ff00_ff00) >> (8 - width))
    fours = (twos & 0x0000_ffff_0000_ffff) | ((twos & 0xffff_0000_ffff_0000) >> (16 - 2 * width))
    words[k] = (fours & 0xffff_ffff) | ((fours & 0xffff_ffff_0000_0000) >> (32 - 4 * width))
  }

  for k, word in words { out.store_le64(k * width, word) }
}

// The calls' times, compressed, for turning a time into a position in the log.
//
// They're cut into pages, each in Elias-Fano form. A call's ticks since its page's first are split
// in two: one of 128 buckets, and the low bits that are left over.

import hint
import masks
import cpu/simd512
import ./bits { Packer }
import ./pieces { Pieces, pieces_per_round }
import ./ticks { OutOfOrder, Tick }

const page_size = 128
const pages_per_chapter = 256

// Each bit of width makes a page's low bits this many bytes longer.
const bytes_per_bit = page_size / 8

// `buckets` has a 0 for each bucket, followed by a 1 for each call in it. `widths_before` adds up
// `low_width` for the chapter's earlier pages. The first time is in bytes to save padding.
type Page { first_bytes: [u8; 8], widths_before: u16, low_width: u8, buckets: bits.Row }

type Chapter { micros_per_tick: Int, lows_at: Size }

// The last time is repeated to fill its page, and then a page more.
pub type Timeline {
  pub readonly calls: Size,
  chapters: List<Chapter>,
  pages: List<Page>,
  lows: List<u8>,
  guide: Guide,
}

// Cuts the log's time into equal cells, and has where each cell starts. It's small enough to stay
// cached, and within a cell a position can be guessed closely. So all the memory that a query needs
// can be asked for at once, without waiting for the exact position. The marks' numbers are divided
// by `1 << scale` to fit.
type Guide {
  first: Moment,
  last: Moment,
  cell_bits: Int where 0 <= it < 63,
  scale: Int where 0 <= it < 32,
  marks: List<Mark>,
}

type Mark { position: u32, lows_at: u32 }

const calls_per_cell = 1024

// A time's position is about `position`, and its cell's marks are `cell` and the one after.
pub type Guess { pub readonly position: Size, cell: Size, time: Moment }

// A search reads the low bits of this many calls at once, so a chapter's are followed by spare
// bytes.
const compared = 4
const spare_bytes = compared * bits.spare_bytes

pub fn Timeline.new(times: [Moment]) -> Timeline fails OutOfOrder {
  tested claim succeeds == every i in 1..times.size { times[i - 1] <= times[i] }
  tested claim if succeeds { result.calls == times.size }

  page_count = if times.is_empty() { 0 } else { times.size.ceil_div(page_size) + 1 }
  blank = Page { first_bytes: [0; 8], widths_before: 0, low_width: 0, buckets: [0; 32] }
  var pages = List.filled(page_count, blank)

  // The low bits take less room than the times did.
  var kept = Pieces.new(8 * page_size * page_count), chapters = List<Chapter>()
  for first in 0..page_count.ceil_div(pages_per_chapter) by pieces_per_round {
    written = pieces.map_round(edit pages, pages_per_chapter, first, (number, edit chapter) => {
      write_chapter(times, number * pages_per_chapter * page_size, edit chapter)
    })

    for k, lows_at in kept.add(written.map(chapter => chapter.1[..])) {
      chapters.push(Chapter { micros_per_tick: written[k].0.micros, lows_at })
    }
  }

  lows = kept.finish()
  guide = Guide.new(times, chapters, pages, lows.size)
  Timeline { calls: times.size, chapters, pages, lows, guide }
}

// Guesses how many calls are earlier than a time, and starts to fetch what it takes to be sure.
pub inline fn Timeline.guess(self, time: Moment) -> Guess {
  since_first =
    time.micros().clamp(@guide.first.micros(), @guide.last.micros()) - @guide.first.micros()
  cell = since_first >> @guide.cell_bits
  (before, after) = (@guide.marks[cell], @guide.marks[cell + 1])
  part = (u64(since_first) <<% (63 - @guide.cell_bits)) <<% 1
  position = between(before.position, after.position, part) << @guide.scale
  lows_at = between(before.lows_at, after.lows_at, part) << @guide.scale

  @pages.prefetch((position - 24) / page_size)
  @pages.prefetch((position + 24) / page_size + 1)
  @lows.prefetch(lows_at - 28)
  @lows.prefetch(lows_at + 36)
  Guess { position, cell, time }
}

// Returns how many calls are earlier than the time that was guessed at.
pub inline fn Timeline.calls_before(self, guess: Guess) -> Size {
  if guess.time <= @guide.first { return 0 }
  if guess.time > @guide.last { return @calls }
  page = @page_before(guess)
  page * page_size + @calls_in_page_before(page, guess.time)
}

pub fn Timeline.size_in_bytes(self) -> Int {
  16 * @chapters.size + 44 * @pages.size + @lows.size + 8 * @guide.marks.size
}

// Returns the last page that starts before the time. One that starts at the time won't do, since
// the calls at one time may begin in an earlier page.
inline fn Timeline.page_before(self, guess: Guess) -> Size {
  micros = guess.time.micros()
  guessed = min(guess.position, @calls - 1) / page_size
  page =
    guessed + Int(@pages[guessed + 1].first() < micros) - Int(@pages[guessed].first() >= micros)
  if @pages[page].first() < micros <= @pages[page + 1].first() { return page }

  hint.cold_path()
  from = (Int(@guide.marks[guess.cell].position) << @guide.scale).ceil_div(page_size)
  to = ((Int(@guide.marks[guess.cell + 1].position) + 1) << @guide.scale) / page_size + 1
  for near in from..min(to, from + 32) { @pages.prefetch(near) }
  from + @pages[from..min(to, @pages.size)].partition_point(later => later.first() < micros) - 1
}

// Returns the number that's `part / 2^64` of the way from one to another.
inline fn between(from: u32, to: u32, part: u64) -> Int {
  Int(from) + Int(u64(to - from).mul_high(part))
}

fn Guide.new(times: [Moment], chapters: [Chapter], pages: [Page], lows_size: Size) -> Guide {
  (first, last) = (times.first() else Moment.epoch(), times.last() else Moment.epoch())
  span = last.micros() - first.micros()
  cell_bits = (span / (times.size / calls_per_cell + 1)).bit_width()
  scale = max(max(times.size, lows_size).bit_width() - 32, 0)
  var marks = List.filled((span >> cell_bits) + 2, Mark { position: 0, lows_at: 0 })
  if pages.is_empty() { return Guide { first, last, cell_bits, scale, marks } }

  marks.parallel_chunks(1024, (first_cell, edit chunk) => {
    var pages_before =
      pages.partition_point(page => page.first() < first.micros() + (first_cell << cell_bits))
    for k, edit mark in chunk {
      micros = first.micros() + ((first_cell + k) << cell_bits)
      while pages_before < pages.size and pages[pages_before].first() < micros { pages_before += 1 }

      // The position within the page is only estimated.
      index = max(pages_before - 1, 0)
      page = pages[index]
      page_span = pages[min(index + 1, pages.size - 1)].first() - page.first()
      in_page = if page_span == 0 {
        0
      } else {
        (micros - page.first()).mul_div(page_size, page_span, :ceiling) else never
      }

      lows_at =
        chapters[index / pages_per_chapter].lows_at + page.lows_at() + in_page * page.low_width / 8
      mark = Mark {
        position: u32(min(index * page_size + in_page, times.size) >> scale),
        lows_at: u32(lows_at >> scale),
      }
    }
  })

  Guide { first, last, cell_bits, scale, marks }
}

// The time has to be after the page's first, and no later than the next page's.
inline fn Timeline.calls_in_page_before(self, index: Size, time: Moment) -> Int {
  page = @pages[index]
  chapter = @chapters[index / pages_per_chapter]
  width = bits.Width(page.low_width)
  distance = Int(u64(time.micros() - page.first() - 1) / u64(chapter.micros_per_tick)) + 1
  bucket = distance >> width
  low = distance & ((1 << width) - 1)

  opening = bits.find_zero(page.buckets, bucket)
  earlier = opening - bucket
  in_bucket = bits.ones_after(page.buckets, opening)
  at = 8 * (chapter.lows_at + page.lows_at()) + earlier * width

  // A bucket seldom has more than a few calls, and those are compared without a branch.
  var below = 0
  for k in 0..compared {
    below += Int((k < in_bucket) & (bits.number_at(@lows, at + k * width, width) < low))
  }

  if below == compared {
    while bits.is_one(page.buckets, opening + 1 + below)
        and bits.number_at(@lows, at + below * width, width) < low {
      below += 1
    }
  }

  earlier + below
}

// Fills in the pages for the calls from `from` on, and returns their tick and their low bits.
simd fn write_chapter(times: [Moment], from: Size, edit pages: [Page]) -> (Tick, List<u8>)
    fails OutOfOrder {
  simd512.enable()
  last = times.size - 1
  tick = Tick.of(times, min(from, last), min(from + pages.size * page_size, last) + 1)
  var widths: u16 = 0
  for index, edit page in pages {
    start = from + index * page_size
    first = times[min(start, last)]
    page.first_bytes = u64.wrap(first.micros()).le_bytes()
    page.widths_before = widths
    page.low_width =
      u8((tick.between(first, times[min(start + page_size, last)]) / page_size).bit_width())
    widths += page.low_width
  }

  var piece = List<u8>.filled(bytes_per_bit * Int(widths) + spare_bytes, 0)
  for index, edit page in pages {
    calls = times[min(from + index * page_size, last)..]

    // This core will most likely write the next chapter too.
    for k in 0..page_size by 8 { calls.prefetch(pages_per_chapter * page_size + k) }
    edit lows = piece[page.lows_at()..]
    if calls.size >= page_size {
      page.write(calls, tick, edit lows)
    } else {
      page.write(List.filled_by(page_size, k => calls[min(k, calls.size - 1)]), tick, edit lows)
    }
  }

  (tick, piece)
}

inline fn Page.first(self) -> Int { Int.wrap(@first_bytes.load_le64(0)) }

inline fn Page.lows_at(self) -> Size { bytes_per_bit * Int(@widths_before) }

inline fn Page.write(edit self, times: [Moment], tick: Tick, edit lows: [u8]) {
  require times.size >= page_size

  width = bits.Width(@low_width)
  var places = [u8(0); page_size], packer = Packer.new()
  if width <= 14 {
    // This is the usual case. It works in vectors, and packs four calls at a time.
    var low_bits = [u32(0); page_size], fours = [u64(0); page_size / 4]
    for k in 0..page_size {
      distance = tick.low_bits_between(times[0], times[k])
      low_bits[k] = distance & ((u32(1) << width) - 1)
      places[k] = u8.wrap((distance >> width) +% u32(k + 1))
    }

    for k in 0..page_size / 4 {
      two = low_bits[4 * k] | (low_bits[4 * k + 1] <<% width)
      more = low_bits[4 * k + 2] | (low_bits[4 * k + 3] <<% width)
      fours[k] = u64(two) | (u64(more) <<% (2 * width))
    }

    for four in fours { packer.push(edit lows, four, 4 * width) }
  } else {
    for k in 0..page_size {
      distance = tick.between(times[0], times[k])
      packer.push(edit lows, u64(distance & ((1 << width) - 1)), width)
      places[k] = u8((distance >> width) + k + 1)
    }
  }

  var is_call = [u8(0); 256]
  for place in places { is_call[Int(place)] = 255 }
  for word in 0..4 {
    @buckets.store_le64(8 * word, masks.bitmask_x64(k => is_call[64 * word + k] >= 128))
  }
}

// The calls' times, compressed, for turning a time into a position in the log.

import hint
import cpu/simd512
import ./bits
import ./pages { LeadWidth, Page, TailWidth, bytes_per_bit, page_size }
import ./pieces { Pieces, pieces_per_round }
import ./ticks { OutOfOrder, Tick }

const pages_per_chapter = 256
const chapter_size = pages_per_chapter * page_size

// A chapter is written by one core, and has its own tick.
type Chapter { micros_per_tick: Int where it >= 1, tails_at: Size }

// The last time is repeated to fill its page, and then two pages more. The first of those ends
// every search, and the second is there for a search to read past.
pub type Timeline {
  pub readonly calls: Size,
  lead_width: LeadWidth,
  pages: List<u8>,
  chapters: List<Chapter>,
  tails: List<u8>,
  guide: Guide,
}

// Cuts the log's time into equal cells, and has about the position at which each starts, divided by
// `1 << scale` to fit. It's small enough to stay cached, and within a cell a position can be
// guessed closely. So a query can ask for all of its memory at once, before it has the exact
// positions.
type Guide {
  first: Moment,
  last: Moment,
  cell_bits: Int where 0 <= it < 63,
  scale: Int where 0 <= it <= 24,
  marks: List<u32>,
}

const calls_per_cell = 1024

// About `position` calls are earlier than `time`, and that's seldom out by more than `margin`.
pub type Guess { pub readonly position: Size, pub readonly margin: u8, time: Moment }

pub fn Timeline.new(times: [Moment]) -> Timeline fails OutOfOrder {
  tested claim succeeds == every i in 1..times.size { times[i - 1] <= times[i] }
  tested claim if succeeds { result.calls == times.size }

  lead_width = usual_lead_width(times)
  stride = pages.size_in_bytes(lead_width)
  page_count = if times.is_empty() { 0 } else { times.size.ceil_div(page_size) + 2 }
  var bytes = List<u8>.filled(page_count * stride, 0), chapters = List<Chapter>()
  var tails = Pieces.new(8 * page_size * page_count)  // They take less room than the times did.
  for first in 0..page_count.ceil_div(pages_per_chapter) by pieces_per_round {
    written = pieces.map_round(
      edit bytes,
      pages_per_chapter * stride,
      first,
      (number, edit own) => {
        write_chapter(times, number * chapter_size, lead_width, edit own)
      },
    )

    for k, tails_at in tails.add(written.map(chapter => chapter.1[..])) {
      chapters.push(Chapter { micros_per_tick: written[k].0.micros, tails_at })
    }
  }

  guide = Guide.new(times)
  Timeline { calls: times.size, lead_width, pages: bytes, chapters, tails: tails.finish(), guide }
}

// Guesses how many calls are earlier than a time, and starts to fetch what it takes to be sure.
pub inline fn Timeline.guess(self, time: Moment) -> Guess {
  since_first = max(min(time, @guide.last).micros() - @guide.first.micros(), 0)
  cell = Size(since_first >> @guide.cell_bits)
  (before, after) = (@guide.marks[cell], @guide.marks[cell + 1])
  part = (u64(since_first) <<% (63 - @guide.cell_bits)) <<% 1
  position = (Int(before) + Int(u64(after - before).mul_high(part))) << @guide.scale
  margin = u8(min(8 + (after - before) / 96, 64))

  stride = pages.size_in_bytes(@lead_width)
  for near in [position - margin, position + margin] {
    for offset in [0, 64, 128, 178] { @pages.prefetch((near >> 7) * stride + offset) }
  }

  Guess { position, margin, time }
}

// Returns how many calls are earlier than the time that was guessed at.
pub inline fn Timeline.calls_before(self, guess: Guess) -> Size {
  if guess.time <= @guide.first { return 0 }
  if guess.time > @guide.last { return @calls }

  index = @page_before(guess)
  page = @page(index)
  chapter = @chapters[index / pages_per_chapter]
  ticks = Int(
    u64(guess.time.micros() - pages.first_micros(page.bytes, 0) - 1) / u64(chapter.micros_per_tick)
  ) + 1
  index * page_size + page.calls_before(ticks, @tails, chapter.tails_at)
}

pub fn Timeline.size_in_bytes(self) -> Int {
  @pages.size + 16 * @chapters.size + @tails.size + 4 * @guide.marks.size
}

inline fn Timeline.page(self, index: Size) -> Page {
  Page { bytes: @pages[index * pages.size_in_bytes(@lead_width)..], lead_width: @lead_width }
}

inline fn Timeline.starts_before(self, index: Size, time: Moment) -> Bool {
  pages.first_micros(@pages, index * pages.size_in_bytes(@lead_width)) < time.micros()
}

// Returns the last page that starts before the time. One that starts at the time won't do, since
// the calls at one time may begin in an earlier page.
inline fn Timeline.page_before(self, guess: Guess) -> Size {
  later = (guess.position + guess.margin) / page_size
  page = later - Int(not @starts_before(later, guess.time))
  if @starts_before(page, guess.time) & (not @starts_before(page + 1, guess.time)) { return page }
  @search_from(guess)
}

// Steps outward from a guess that was wrong, and then closes in.
fn Timeline.search_from(self, guess: Guess) -> Size {
  hint.no_inline()
  var low = guess.position / page_size, high = low + 1, step = 1
  last = @calls.ceil_div(page_size)
  while not @starts_before(low, guess.time) {
    (low, high, step) = (max(low - step, 0), low, 2 * step)
  }

  while @starts_before(high, guess.time) {
    (low, high, step) = (high, min(high + step, last), 2 * step)
  }

  while high - low > 1 {
    middle = (low + high) / 2
    if @starts_before(middle, guess.time) { low = middle } else { high = middle }
  }

  low
}

// The times have to be in order.
fn Guide.new(times: [Moment]) -> Guide {
  (first, last) = (times.first() else Moment.epoch(), times.last() else Moment.epoch())
  span = last.micros() - first.micros()
  cell_bits = (span / (times.size / calls_per_cell + 1)).bit_width()
  scale = max(times.size.bit_width() - 32, 0)
  var marks = List<u32>.filled((span >> cell_bits) + 2, 0)
  marks.parallel_chunks(1024, (first_cell, edit chunk) => {
    var position = 0, step = 1
    for k, edit mark in chunk {
      micros = first.micros() + ((first_cell + k) << cell_bits)
      while position + step < times.size and times[position + step].micros() < micros { step *= 2 }
      passed = times[position..].first_items(step).partition_point(time => time.micros() < micros)
      (position, step) = (position + passed, max(passed, 1))
      mark = u32(position >> scale)
    }
  })

  Guide { first, last, cell_bits, scale, marks }
}

// Returns the widest lead that half of a sample of the pages can fill.
fn usual_lead_width(times: [Moment]) -> LeadWidth {
  var widths = List<Int>()
  for from in 0..times.size - page_size by max(times.size / 64, page_size) {
    // Times that are out of order are refused later, where the first of them is found.
    tick = Tick.of(times, from, from + page_size + 1) catch _ { continue }
    widths.push(pages.width_for(tick.between(times[from], times[from + page_size])))
  }

  min(widths.sorted().get(widths.size / 2) else 0, 8)
}

// Fills in the pages for the calls from `from` on, and returns their tick and their tails.
simd fn write_chapter(
  times: [Moment],
  from: Size,
  lead_width: LeadWidth,
  edit own: [u8],
) -> (Tick, List<u8>) fails OutOfOrder {
  simd512.enable()
  stride = pages.size_in_bytes(lead_width)
  last = times.size - 1
  tick = Tick.of(times, min(from, last), min(from + chapter_size, last) + 1)
  widths = List.filled_by(own.size / stride, index => {
    start = from + index * page_size
    span = tick.between(times[min(start, last)], times[min(start + page_size, last)])
    TailWidth(max(pages.width_for(span) - lead_width, 0))
  })

  var tails = List<u8>.filled(bytes_per_bit * widths.sum(width => Int(width)) + bits.spare_bytes, 0)
  var widths_before: u16 = 0
  for index, tail_width in widths {
    calls = times[min(from + index * page_size, last)..]

    // This core will most likely write the next chapter too.
    for k in 0..page_size by 8 { calls.prefetch(chapter_size + k) }

    padded = if calls.size < page_size {
      List.filled_by(page_size, k => calls[min(k, calls.size - 1)])
    } else {
      []
    }

    pages.write(
      if padded.is_empty() { calls } else { padded[..] },
      tick,
      (lead_width, tail_width),
      widths_before,
      edit own.chunk(index, stride),
      edit tails[bytes_per_bit * Int(widths_before)..],
    )
    widths_before += u16(tail_width)
  }

  (tick, tails)
}

// The calls' times, compressed, for turning a time into a position in the log.

import cpu/simd512
import ./bits
import ./pages { LeadWidth, Page, TailWidth, bytes_per_bit, page_size }
import ./pieces { Pieces, pieces_per_round }
import ./ticks { OutOfOrder, Tick, in_order }

const pages_per_chapter = 256
const chapter_size = pages_per_chapter * page_size

// A chapter is written by one core, and has its own tick.
type Chapter { micros_per_tick: Int where it >= 1, tails_at: Size }

// The last time is repeated to fill its page, and then two pages more. The first of those ends
// every search, and the second is there for a search to read past.
pub type Timeline {
  pub readonly calls: Size,
  lead_width: LeadWidth,
  pages: List<u8>,
  chapters: List<Chapter>,
  tails: List<u8>,
  cells: Cells,
  marks: List<u32>,
}

// The log's time is cut into equal cells, and each one's mark is the position at which it starts,
// divided by `1 << scale` to fit. The marks are few enough to stay cached, and between two of them
// a position can be guessed closely. So a query can ask for all of its memory at once, before it
// has the exact positions.
type Cells {
  first: Moment,
  last: Moment,
  micros_bits: Int where 0 <= it < 63,
  scale: Int where 0 <= it <= 25,
}

type Written { tick: Tick, tails: List<u8>, marks: List<u32> }
type Attempt = written(Written) | refused(OutOfOrder)

const calls_per_cell = 1024

// About `position` calls are earlier than `time`, and that's seldom out by more than `margin`.
pub type Guess { pub readonly position: Size, pub readonly margin: u8, time: Moment }

pub fn Timeline.new(times: [Moment]) -> Timeline fails OutOfOrder {
  claim succeeds == in_order(times, 0, times.size)
  claim if succeeds { result.calls == times.size }

  lead_width = usual_lead_width(times)
  cells = Cells.new(times)
  var marks: List<u32> = [0]
  stride = pages.size_in_bytes(lead_width)
  page_count = if times.is_empty() { 0 } else { times.size.ceil_div(page_size) + 2 }
  var bytes = List<u8>.filled(page_count * stride, 0), chapters = List<Chapter>()
  var tails = Pieces.new(8 * page_size * page_count)  // They take less room than the times did.
  for first in 0..page_count.ceil_div(pages_per_chapter) by pieces_per_round {
    invariant in_order(times, 0, first * chapter_size + 1)

    written = write_round(times, first, page_count, lead_width, cells, edit bytes)
    for k, tails_at in tails.add(written.map(chapter => chapter.tails[..])) {
      chapters.push(Chapter { micros_per_tick: written[k].tick.micros, tails_at })
      marks.extend(written[k].marks)
    }
  }

  marks.push(u32(times.size >> cells.scale))
  marks.shrink_to_fit()
  Timeline {
    calls: times.size,
    lead_width,
    pages: bytes,
    chapters,
    tails: tails.finish(),
    cells,
    marks,
  }
}

// Guesses how many calls are earlier than a time, and starts to fetch what it takes to be sure.
pub inline fn Timeline.guess(self, time: Moment) -> Guess {
  since_first = @cells.offset_of(time)
  cell = Size(since_first >> @cells.micros_bits)
  (before, after) = (@marks[cell], @marks[cell + 1])
  part = (u64(since_first) <<% (63 - @cells.micros_bits)) <<% 1
  position = (Int(before) + Int(u64(after - before).mul_high(part))) << @cells.scale
  margin = u8(min(8 + (after - before) / 96, 64))

  // The offsets cover a page of the largest size, and the next one's first time.
  stride = pages.size_in_bytes(@lead_width)
  for near in [position - margin, position + margin] {
    for offset in [0, 64, 128, 178] { @pages.prefetch((near >> 7) * stride + offset) }
  }

  Guess { position, margin, time }
}

// Returns how many calls are earlier than the time that was guessed at.
pub inline fn Timeline.calls_before(self, guess: Guess) -> Size {
  if guess.time <= @cells.first { return 0 }
  if guess.time > @cells.last { return @calls }

  index = @page_before(guess)
  page = @page(index)
  chapter = @chapters[index / pages_per_chapter]
  ticks = Int(
    u64(guess.time.micros() - pages.first_micros(page.bytes, 0) - 1) / u64(chapter.micros_per_tick)
  ) + 1
  index * page_size + page.calls_before(ticks, @tails, chapter.tails_at, proof_only([]))
}

pub fn Timeline.size_in_bytes(self) -> Int {
  @pages.size + 16 * @chapters.size + @tails.size + 4 * @marks.size
}

inline fn Timeline.page(self, index: Size) -> Page {
  Page { bytes: @pages[index * pages.size_in_bytes(@lead_width)..], lead_width: @lead_width }
}

inline fn Timeline.starts_before(self, index: Size, time: Moment) -> Bool {
  pages.first_micros(@pages, index * pages.size_in_bytes(@lead_width)) < time.micros()
}

// Returns the last page that starts before the time. One that starts at the time won't do, since
// the calls at one time may begin in an earlier page.
inline fn Timeline.page_before(self, guess: Guess) -> Size {
  later = (guess.position + guess.margin) / page_size
  page = later - Int(not @starts_before(later, guess.time))
  if @starts_before(page, guess.time) & (not @starts_before(page + 1, guess.time)) { return page }
  @search_from(guess)
}

// Steps outward from a guess that was wrong, and then closes in.
fn Timeline.search_from(self, guess: Guess) -> Size {
  var low = guess.position / page_size, high = low + 1, step = 1
  last = @calls.ceil_div(page_size)
  while not @starts_before(low, guess.time) {
    (low, high, step) = (max(low - step, 0), low, 2 * step)
  }

  while @starts_before(high, guess.time) {
    (low, high, step) = (high, min(high + step, last), 2 * step)
  }

  while high - low > 1 {
    middle = (low + high) / 2
    if @starts_before(middle, guess.time) { low = middle } else { high = middle }
  }

  low
}

fn Cells.new(times: [Moment]) -> Cells {
  (first, last) = (times.first() else Moment.epoch(), times.last() else Moment.epoch())
  span = max(last.micros() - first.micros(), 0)
  micros_bits = (span / (times.size / calls_per_cell + 1)).bit_width()
  Cells { first, last, micros_bits, scale: max(times.size.bit_width() - 32, 0) }
}

// Returns the microseconds since the first call, or those of the nearer end if it's outside the
// log.
inline fn Cells.offset_of(self, time: Moment) -> Int {
  max(min(time, @last).micros() - @first.micros(), 0)
}

// Returns the marks of the cells that start after the call at `from`, and no later than that at
// `last`. The calls between those have to be in order.
inline fn Cells.marks_between(self, times: [Moment], from: Size, last: Size) -> List<u32> {
  var marks = List<u32>(), position = from
  for cell in (@offset_of(times[from]) >> @micros_bits) + 1
      ..=@offset_of(times[last]) >> @micros_bits {
    micros = @first.micros() + (cell << @micros_bits)
    while position + page_size < last and times[position + page_size].micros() < micros {
      position += page_size
    }

    earlier = times[position..min(position + page_size, last)].count(time => time.micros() < micros)
    marks.push(u32((position + earlier) >> @scale))
  }

  marks
}

// Returns the widest lead that half of a sample of the pages can fill.
fn usual_lead_width(times: [Moment]) -> LeadWidth {
  var widths = List<Int>()
  for from in 0..times.size - page_size by max(times.size / 64, page_size) {
    // Times that are out of order are refused later, where the first of them is found.
    tick = Tick.of(times, from, from + page_size + 1) catch _ { continue }
    widths.push(pages.width_for(tick.between(times[from], times[from + page_size])))
  }

  min(widths.sorted().get(widths.size / 2) else 0, 8)
}

// Fills in the pages of a round of chapters, on all cores. The round starts at chapter `first`.
fn write_round(
  times: [Moment],
  first: Size,
  page_count: Size,
  lead_width: LeadWidth,
  cells: Cells,
  edit bytes: [u8],
) -> List<Written> fails OutOfOrder {
  require first * pages_per_chapter < page_count
  claim succeeds == in_order(
    times,
    first * chapter_size,
    min(first + pieces_per_round, page_count.ceil_div(pages_per_chapter)) * chapter_size + 1,
  )

  count = min(page_count.ceil_div(pages_per_chapter) - first, pieces_per_round)
  attempts = attempt_chapters(times, first, count, lead_width, cells, edit bytes)
  var written = List<Written>()
  for k, attempt in take attempts {
    invariant in_order(times, first * chapter_size, (first + k) * chapter_size + 1)

    match take attempt {
      :written(chapter) => written.push(chapter)
      :refused(problem) => fail problem
    }
  }

  written
}

// A refusal is returned and not passed on, since a proof can't follow a failure out of a parallel
// loop.
fn attempt_chapters(
  times: [Moment],
  first: Size,
  count: Size,
  lead_width: LeadWidth,
  cells: Cells,
  edit bytes: [u8],
) -> List<Attempt> {
  claim result.size == count
  claim every k in 0..count {
    (result[k] is :written(_))
      == in_order(times, (first + k) * chapter_size, (first + k + 1) * chapter_size + 1)
  }

  chunk_size = pages_per_chapter * pages.size_in_bytes(lead_width)
  pieces.map_chunks(edit bytes, chunk_size, first, count, (number, edit own) => {
    write_chapter(times, number * chapter_size, lead_width, cells, edit own)
  })
}

// Fills in the pages for the calls from `from` on.
simd fn write_chapter(
  times: [Moment],
  from: Size,
  lead_width: LeadWidth,
  cells: Cells,
  edit own: [u8],
) -> Attempt {
  claim (result is :written(_)) == in_order(times, from, from + chapter_size + 1)

  simd512.enable()
  stride = pages.size_in_bytes(lead_width)
  last = times.size - 1
  tick = Tick.of(times, min(from, last), min(from + chapter_size, last) + 1) catch problem {
    return :refused(problem)
  }

  widths = List.filled_by(own.size / stride, index => {
    start = from + index * page_size
    span = tick.between(times[min(start, last)], times[min(start + page_size, last)])
    TailWidth(max(pages.width_for(span) - lead_width, 0))
  })

  var tails = List<u8>.filled(bytes_per_bit * widths.sum(width => Int(width)) + bits.spare_bytes, 0)
  var widths_before: u16 = 0
  for index, tail_width in widths {
    calls = times[min(from + index * page_size, last)..]

    // This core will most likely write the next chapter too.
    for k in 0..page_size by 8 { calls.prefetch(chapter_size + k) }

    padded = if calls.size < page_size {
      List.filled_by(page_size, k => calls[min(k, calls.size - 1)])
    } else {
      []
    }

    pages.write(
      if padded.is_empty() { calls } else { padded[..] },
      tick,
      (lead_width, tail_width),
      widths_before,
      edit own.chunk(index, stride),
      edit tails[bytes_per_bit * Int(widths_before)..],
      proof_only([]),
    )
    widths_before += u16(tail_width)
  }

  marks = cells.marks_between(times, min(from, last), min(from + chapter_size, last))
  :written(Written { tick, tails, marks })
}

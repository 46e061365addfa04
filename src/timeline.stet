// The calls' times, compressed, for turning a time into a position in the log.

part proofs/timeline

import cpu/simd512
import ./bits
import ./bytes_per
import ./cells { Cells }
import ./chapters {
  Attempt, Written, chapter_count, chapter_size, first_cell, is_chapter, micros_at, page_count,
  pages_per_chapter, ticks_from,
}
import ./footprint
import ./limits { Count }
import ./pages { LeadWidth, Page, page_size }
import ./pieces { Pieces, chunk_of, largest_piece, pieces_per_round }
import ./ticks { OutOfOrder, Tick, in_order }

// `times` is what has been compressed.
pub type Timeline {
  pub readonly calls: Count,
  pub readonly times: ProofOnly<List<Moment>>,
  lead_width: LeadWidth,
  pages: List<u8>,
  chapters: List<Chapter>,
  tails: List<u8>,
  cells: Cells,
  marks: List<u32>,
}
  where pages.size == page_count(calls) * stride_for(lead_width)
    and chapters.size == chapter_count(calls)
  claim @times.size == @calls and in_order(@times, 0, @calls)
  claim @cells.are_for(@times) and @marks.size == @cells.cell_of(@cells.last) + 2
  claim are_placed(@chapters, @tails) and are_chapters(@chapters, @pages, @lead_width, @times)

// The chapter's `tails` are at byte `tails_at` of the timeline's.
type Chapter { micros_per_tick: Int where it >= 1, tails_at: Size, tails: ProofOnly<List<u8>> }

// The chapters that have been written so far, apart from their pages.
type Draft { chapters: List<Chapter>, tails: Pieces, marks: List<u32> }
  claim are_placed(@chapters, @tails.contents)
  claim @tails.contents.size <= @chapters.size * largest_piece

// About `position` calls are earlier than `time`, and that's seldom out by more than `margin`.
pub type Guess {
  pub readonly position: Size,
  pub readonly margin: u8 where it <= 64,
  pub readonly time: Moment,
}

// Whether the calls that are earlier than a time are just those before this position.
pub spec fn is_position(times: [Moment], time: Moment, position: Int) -> Bool {
  0 <= position <= times.size and every k, call in times { (call < time) == (k < position) }
}

pub fn Timeline.new(times: [Moment]) -> Timeline fails OutOfOrder {
  claim succeeds == in_order(times, 0, times.size)
  claim if succeeds { result.calls == times.size and result.times == times }

  lead_width = usual_lead_width(times)
  layout = Cells.new(times)
  var bytes = List<u8>.filled(page_count(times.size) * stride_for(lead_width), 0)
  draft = write_chapters(times, lead_width, layout, edit bytes)
  draft.finish(times, lead_width, layout, bytes)
}

// Guesses how many calls are earlier than a time, and starts to fetch what it takes to be sure.
pub inline fn Timeline.guess(self, time: Moment) -> Guess {
  claim result.time == time and result.position <= @calls

  cell = @cells.cell_of(time)
  (before, after) = (@marks[cell], @marks[cell + 1])

  // No answer depends on the marks, so it's enough that the guess is within the log.
  calls_in_cell = after -% before
  scaled = before +% u32.wrap(u64(calls_in_cell).mul_high(@cells.part_of(time)))
  position = min(Int(scaled) << @cells.scale, @calls)
  margin = u8(min(8 + calls_in_cell / 96, 64))

  // The offsets cover a page of the largest size, and the next one's first time.
  for near in [position - margin, position + margin] {
    for offset in [0, 64, 128, 178] {
      @pages.prefetch((near >> 7) *% stride_for(@lead_width) +% offset)
    }
  }

  Guess { position, margin, time }
}

// Returns how many calls are earlier than the time that was guessed at.
pub inline fn Timeline.calls_before(self, guess: Guess) -> Size {
  require guess.position <= @calls
  claim result <= @calls and is_position(@times, guess.time, result)

  if guess.time <= @cells.first { return 0 }
  if guess.time > @cells.last { return @calls }

  @calls_before_in(@page_before(guess), guess.time)
}

// Fills `out` with the times of the calls from `from` on, on all cores.
pub fn Timeline.unpack(self, from: Size, edit out: [Moment]) {
  require from + out.size <= @calls
  claim out == @times[from..from + out.size]

  out.parallel_chunks(chapter_size, (start, edit chunk) => @unpack_chunk(from + start, edit chunk))
}

// Returns whether the first call is earlier than a time.
pub inline fn Timeline.begins_before(self, time: Moment) -> Bool {
  claim @calls == 0 or result == (@times[0] < time)

  @cells.first < time
}

pub fn Timeline.size_in_bytes(self) -> Int {
  footprint.of_list(@pages.size, bytes_per.byte)
    + footprint.of_pushed_list(@chapters.size, bytes_per.chapter)
    + footprint.of_list(@tails.size, bytes_per.byte)
    + footprint.of_list(@marks.size, bytes_per.mark)
}

inline fn stride_for(lead_width: LeadWidth) -> Int { pages.size_in_bytes(lead_width) }

// The first page that has only the last time.
inline fn Timeline.end_page(self) -> Size { (@calls + page_size - 1) / page_size }

// The page has to be the last that starts before the time.
inline fn Timeline.calls_before_in(self, index: Size, time: Moment) -> Size {
  require index < @end_page()
  proved require @is_before(index, time) and not @is_before(index + 1, time)
  claim 0 < result < @calls and @times[result - 1] < time <= @times[result]

  chapter = @chapters[index / pages_per_chapter]
  spec counts = ticks_from(@times, index * page_size, chapter.micros_per_tick)
  proof has_page(self, index)
  page = Page { bytes: @pages[index * stride_for(@lead_width)..], lead_width: @lead_width }
  since_first = time.micros() - pages.first_micros(page.bytes, 0)
  prove 0 < since_first <= 1 << 60
  wanted = Int(u64(since_first - 1) / u64(chapter.micros_per_tick)) + 1
  prove every k in 0..=page_size {
    (counts[k] < wanted) == (micros_at(@times, index * page_size + k) < time.micros())
  } by {
    compares_in_ticks(
      micros_at(@times, index * page_size + k) - micros_at(@times, index * page_size),
      counts[k],
      chapter.micros_per_tick,
      since_first,
    )
  }

  index * page_size + page.calls_before(wanted, @tails, chapter.tails_at, proof_only(counts))
}

simd fn Timeline.unpack_chunk(self, from: Size, edit out: [Moment]) {
  require from + out.size <= @calls
  claim out == @times[from..from + out.size]

  simd512.enable()
  var done = 0
  while done < out.size {
    size = min(page_size - (from + done) % page_size, out.size - done)
    @unpack_in_page(from + done, edit out[done..done + size])
    done += size
  }
}

inline fn Timeline.unpack_in_page(self, from: Size, edit out: [Moment]) {
  require from < from + out.size <= @calls, from % page_size + out.size <= page_size
  claim out == @times[from..from + out.size]

  index = from / page_size
  chapter = @chapters[index / pages_per_chapter]
  spec counts = ticks_from(@times, index * page_size, chapter.micros_per_tick)
  proof has_page(self, index)
  page = Page { bytes: @pages[index * stride_for(@lead_width)..], lead_width: @lead_width }
  first = pages.first_micros(page.bytes, 0)
  unpacked = page.unpack(@tails[chapter.tails_at..], proof_only(counts))
  for k, count in unpacked[from % page_size..][..out.size] {
    out[k] = Moment.checked_from_micros(first + count * chapter.micros_per_tick)
      else panic("it was a Moment when it was packed")
  }
}

inline fn Timeline.starts_before(self, index: Size, time: Moment) -> Bool {
  require index <= @end_page(), @calls > 0
  claim result == @is_before(index, time)

  proof has_page(self, index)
  pages.first_micros(@pages, index * stride_for(@lead_width)) < time.micros()
}

// Returns the last page that starts before the time. One that starts at the time won't do, since
// the calls at one time may begin in an earlier page.
inline fn Timeline.page_before(self, guess: Guess) -> Size {
  require guess.position <= @calls, @calls > 0
  proved require @is_before(0, guess.time) and not @is_before(@end_page(), guess.time)
  claim result < @end_page()
    and @is_before(result, guess.time)
    and not @is_before(result + 1, guess.time)

  later = (guess.position + guess.margin) / page_size
  page = later - Int(not @starts_before(later, guess.time))
  if @starts_before(page, guess.time) & (not @starts_before(page + 1, guess.time)) { return page }
  @search_from(min(later, @end_page() - 1), guess.time)
}

// Steps outward from a page that was a wrong guess, and then closes in.
fn Timeline.search_from(self, page: Size, time: Moment) -> Size {
  require page < @end_page()
  proved require @is_before(0, time) and not @is_before(@end_page(), time)
  claim result < @end_page() and @is_before(result, time) and not @is_before(result + 1, time)

  var low = page, high = page + 1
  while low > 0 and not @starts_before(low, time) {
    (low, high) = (max(low - 2 * (high - low), 0), low)
  }

  while high < @end_page() and @starts_before(high, time) {
    invariant 0 <= low < high <= @end_page() and @is_before(low, time)

    (low, high) = (high, min(high + 2 * (high - low), @end_page()))
  }

  while high - low > 1 {
    invariant 0 <= low < high <= @end_page()
      and @is_before(low, time)
      and not @is_before(high, time)

    middle = (low + high) / 2
    if @starts_before(middle, time) { low = middle } else { high = middle }
  }

  low
}

// Returns the widest lead that half of a sample of the pages can fill.
fn usual_lead_width(times: [Moment]) -> LeadWidth {
  var widths = List<LeadWidth>()
  for from in 0..times.size - page_size by max(times.size / 64, page_size) {
    // Times that are out of order are refused later, where the first of them is found.
    tick = Tick.of(times, from, from + page_size + 1) catch _ { continue }
    proof ticks.are_steps_apart(
      times,
      from,
      from + page_size + 1,
      tick.micros,
      from,
      from + page_size,
    )
    widths.push(min(pages.width_for(tick.between(times[from], times[from + page_size])), 8))
  }

  widths.sort()
  widths.get(widths.size / 2) else 0
}

// Fills in all the pages, a round of chapters at a time.
fn write_chapters(times: [Moment], lead_width: LeadWidth, layout: Cells, edit bytes: [u8]) -> Draft
    fails OutOfOrder {
  proved require times.size >> layout.scale < 1 << 32 and first_cell(layout, times, 0) == 0
  claim succeeds == in_order(times, 0, times.size)
  claim if succeeds {
    result.chapters.size == chapter_count(times.size)
      and result.is_written(bytes, lead_width, layout, times)
  }

  count = chapter_count(times.size)
  var draft = Draft.new()
  for round in 0..count.ceil_div(pieces_per_round) {
    invariant draft.chapters.size == min(round * pieces_per_round, count)
      and draft.is_written(bytes, lead_width, layout, times)
    invariant in_order(times, 0, draft.chapters.size * chapter_size + 1)

    first = round * pieces_per_round
    written = write_round(
      times,
      first,
      min(count - first, pieces_per_round),
      lead_width,
      layout,
      edit bytes,
    )
    draft.add(written, bytes, lead_width, layout, times)
  }

  draft
}

// Fills in the pages of `count` chapters, from chapter `first` on.
fn write_round(
  times: [Moment],
  first: Size,
  count: Size,
  lead_width: LeadWidth,
  layout: Cells,
  edit bytes: [u8],
) -> List<Written> fails OutOfOrder {
  require first + count <= chapter_count(times.size)
  proved require times.size >> layout.scale < 1 << 32
  claim succeeds == in_order(times, first * chapter_size, (first + count) * chapter_size + 1)
  claim every number in 0..first {
    pages_of(bytes, number, lead_width) == pages_of(old bytes, number, lead_width)
  }

  claim if succeeds {
    result.size == count and are_written(result, first, bytes, lead_width, layout, times)
  }

  attempts = attempt_round(times, first, count, lead_width, layout, edit bytes)
  var written = List<Written>()
  for k, attempt in take attempts {
    invariant in_order(times, first * chapter_size, (first + k) * chapter_size + 1)
    invariant written.size == k and are_written(written, first, bytes, lead_width, layout, times)

    prove chapters.is_attempt(
      attempt,
      pages_of(bytes, first + k, lead_width),
      lead_width,
      layout,
      times,
      first + k,
    )
    match take attempt {
      :written(chapter) => written.push(chapter)
      :refused(problem) => fail problem
    }
  }

  written
}

fn attempt_round(
  times: [Moment],
  first: Size,
  count: Size,
  lead_width: LeadWidth,
  layout: Cells,
  edit bytes: [u8],
) -> List<Attempt> {
  require first + count <= chapter_count(times.size)
  proved require times.size >> layout.scale < 1 << 32
  claim every number in 0..first {
    pages_of(bytes, number, lead_width) == pages_of(old bytes, number, lead_width)
  }

  claim result.size == count
  claim every k, attempt in result {
    chapters.is_attempt(
      attempt,
      pages_of(bytes, first + k, lead_width),
      lead_width,
      layout,
      times,
      first + k,
    )
  }

  pieces.map_chunks(
    edit bytes,
    pages_per_chapter * stride_for(lead_width),
    first,
    count,
    (k, edit own) => {
      chapters.write(times, first + k, lead_width, layout, edit own)
    },
  )
}

fn Draft.new() -> Draft {
  claim result.chapters.is_empty() and result.marks.size == 1

  Draft { chapters: [], tails: Pieces.new(), marks: [0] }
}

fn Draft.add(
  edit self,
  written: [Written],
  _bytes: [u8],
  _lead_width: LeadWidth,
  _layout: Cells,
  _times: [Moment],
) {
  proved require @chapters.size + written.size <= chapter_count(_times.size)
  proved require @is_written(_bytes, _lead_width, _layout, _times)
  proved require are_written(written, @chapters.size, _bytes, _lead_width, _layout, _times)
  claim @chapters.size == old @chapters.size + written.size
    and @is_written(_bytes, _lead_width, _layout, _times)

  starts = @tails.add(written.map(chapter => chapter.tails[..]))
  for done, chapter in written {
    invariant @chapters.size == old @chapters.size + done and are_placed(@chapters, @tails.contents)

    @chapters.push(Chapter {
      micros_per_tick: chapter.tick.micros,
      tails_at: starts[done],
      tails: proof_only(chapter.tails),
    })

    @marks.extend(chapter.marks)
  }
}

fn Draft.finish(
  take self,
  times: [Moment],
  lead_width: LeadWidth,
  layout: Cells,
  take bytes: List<u8>,
) -> Timeline {
  require bytes.size == page_count(times.size) * stride_for(lead_width),
    @chapters.size == chapter_count(times.size)
  proved require in_order(times, 0, times.size)
    and @is_written(bytes, lead_width, layout, times)
    and layout.are_for(times)
  claim result.calls == times.size and result.times == times

  Draft { chapters: all, tails, marks: earlier } = take self
  var marks = take earlier
  marks.push(u32(times.size >> layout.scale))
  marks.shrink_to_fit()
  Timeline {
    calls: times.size,
    times: proof_only(times),
    lead_width,
    pages: bytes,
    chapters: all,
    tails: tails.finish(),
    cells: layout,
    marks,
  }
}

// Whether a page starts before a time.
spec fn Timeline.is_before(self, index: Int, time: Moment) -> Bool {
  micros_at(@times, index * page_size) < time.micros()
}

spec fn pages_of(bytes: [u8], number: Int, lead_width: LeadWidth) -> [u8] {
  chunk_of(bytes, number, pages_per_chapter * stride_for(lead_width))
}

spec fn are_placed(all: [Chapter], tails: [u8]) -> Bool {
  every chapter in all { appears_at(tails, chapter.tails, chapter.tails_at) }
}

spec fn are_chapters(all: [Chapter], bytes: [u8], lead_width: LeadWidth, times: [Moment]) -> Bool {
  every number, chapter in all {
    is_chapter(
      pages_of(bytes, number, lead_width),
      chapter.tails,
      lead_width,
      chapter.micros_per_tick,
      times,
      number,
    )
  }
}

spec fn are_written(
  written: [Written],
  first: Int,
  bytes: [u8],
  lead_width: LeadWidth,
  layout: Cells,
  times: [Moment],
) -> Bool {
  every k, chapter in written {
    chapters.is_written(
      chapter,
      pages_of(bytes, first + k, lead_width),
      lead_width,
      layout,
      times,
      first + k,
    )
  }
}

spec fn Draft.is_written(
  self,
  bytes: [u8],
  lead_width: LeadWidth,
  layout: Cells,
  times: [Moment],
) -> Bool {
  are_chapters(@chapters, bytes, lead_width, times)
    and @marks.size == first_cell(layout, times, @chapters.size) + 1
}

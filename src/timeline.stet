// The calls' times, compressed, for turning a time into a position in the log.
//
// They're cut into pages. A page keeps its first time, and then the gaps between its calls, in as
// many bits as its longest gap needs.

import ./packed { Packed, Width }

const page_size = 128
const gaps_per_page = page_size - 1
const pages_per_chapter = 32

// Its gaps start at bit `gaps_at`. The last page's are padded with zeros.
type Page { first_time: Moment, gaps_at: Size }

// Every gap is a whole number of ticks, so a log in seconds doesn't pay for microseconds.
// `chapter_times` has the first time of each chapter of pages, and is small enough to stay cached.
pub type Timeline {
  pub readonly calls: Size,
  micros_per_tick: Int,
  chapter_times: List<Moment>,
  pages: List<Page>,
  gaps: Packed,
}

// The call at this position is earlier than the one before it.
pub data OutOfOrder { position: Int }

OutOfOrder is Shown {
  fn text(self) -> Text {
    "the call at position {@position} is earlier than the one before it"
  }
}

pub fn Timeline.new(times: [Moment]) -> Timeline fails OutOfOrder {
  claim if succeeds { result.calls == times.size }

  micros_per_tick = longest_tick(times)
  var chapter_times = List<Moment>(), pages = List<Page>(), gaps = Packed.new()
  for page in times.chunks(page_size) {
    var ticks = [0; gaps_per_page], longest = 0
    for k in 1..page.size {
      ticks[k - 1] = (page[k].micros() - page[k - 1].micros()) / micros_per_tick
      longest = max(longest, ticks[k - 1])
    }

    if pages.size % pages_per_chapter == 0 { chapter_times.push(page[0]) }
    pages.push(Page { first_time: page[0], gaps_at: gaps.size })
    width = Width(longest.bit_width())
    for gap in ticks { gaps.push(gap, width) }
  }

  gaps.shrink_to_fit()
  pages.shrink_to_fit()
  Timeline { calls: times.size, micros_per_tick, chapter_times, pages, gaps }
}

// Returns how many calls are earlier than each of two times. The two searches take turns, so that
// their waits for memory overlap.
pub fn Timeline.calls_before(self, start: Moment, end: Moment) -> (Size, Size) {
  chapters = (@chapter_before(start), @chapter_before(end))
  pages = (@page_before(start, chapters.0), @page_before(end, chapters.1))
  (@position_of(start, pages.0), @position_of(end, pages.1))
}

pub fn Timeline.size_in_bytes(self) -> Int {
  8 * @chapter_times.size + 16 * @pages.size + @gaps.size_in_bytes()
}

// Returns the last chapter that starts before this time, and begins to fetch its pages. One that
// starts at the time won't do, since the calls at one time may begin in an earlier chapter.
fn Timeline.chapter_before(self, time: Moment) -> Size? {
  chapter = try Size.of(@chapter_times.partition_point(first => first < time) - 1)
  for page in 0..=pages_per_chapter by 4 { @pages.prefetch(chapter * pages_per_chapter + page) }
  chapter
}

// Returns the chapter's last page that starts before this time, and begins to fetch its gaps.
fn Timeline.page_before(self, time: Moment, chapter: Size?) -> Size? {
  first = (try chapter) * pages_per_chapter
  page = first
    + @pages[first + 1..].first_items(pages_per_chapter - 1).count(later => later.first_time < time)
  @gaps.prefetch(@pages[page].gaps_at)
  page
}

fn Timeline.position_of(self, time: Moment, page_before: Size?) -> Size {
  page = page_before else return 0
  var at = @pages[page].gaps_at
  gaps_end = @pages.get(page + 1)?.gaps_at else @gaps.size
  width = Width((gaps_end - at) / gaps_per_page)

  var ticks_left = (time.micros() - @pages[page].first_time.micros()).ceil_div(@micros_per_tick)
  end = min((page + 1) * page_size, @calls)
  for position in page * page_size + 1..end {
    ticks_left -= @gaps.read(at, width)
    if ticks_left <= 0 { return position }
    at += width
  }

  end
}

// Checks that the times are in order, and returns the most microseconds that divide every gap.
fn longest_tick(times: [Moment]) -> Int fails OutOfOrder {
  claim succeeds == every i in 1..times.size { times[i - 1] <= times[i] }

  var tick = 0
  for position in 1..times.size {
    gap = times[position].micros() - times[position - 1].micros()
    if gap < 0 { fail OutOfOrder { position } }
    if tick == 0 or gap % tick != 0 { tick = tick.gcd(gap) }
  }

  max(tick, 1)  // If there are no gaps, any tick will do.
}

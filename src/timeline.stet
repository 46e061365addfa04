// The calls' times, compressed, for turning a time into a position in the log.
//
// They're cut into pages. A page keeps its first time, and then the gaps between its calls, in as
// many bits as its longest gap needs.

import ./packed { Packed, Width }

const page_size = 128
const gaps_per_page = page_size - 1

// Every gap is a whole number of ticks, so a log in seconds doesn't pay for microseconds. Page i's
// gaps are the bits from `starts[i]` up to `starts[i + 1]`, and the last page is padded with zeros.
pub type Timeline {
  pub readonly calls: Size,
  micros_per_tick: Int,
  first_times: List<Moment>,
  starts: List<Size>,
  gaps: Packed,
}

// The call at this position is earlier than the one before it.
pub data OutOfOrder { position: Int }

OutOfOrder is Shown {
  fn text(self) -> Text {
    "the call at position {@position} is earlier than the one before it"
  }
}

pub fn Timeline.new(times: [Moment]) -> Timeline fails OutOfOrder {
  claim if succeeds { result.calls == times.size }

  micros_per_tick = longest_tick(times)
  var first_times = List<Moment>(), starts: List<Size> = [0], gaps = Packed.new()
  for page in times.chunks(page_size) {
    var ticks = [0; gaps_per_page], longest = 0
    for k in 1..page.size {
      ticks[k - 1] = (page[k].micros() - page[k - 1].micros()) / micros_per_tick
      longest = max(longest, ticks[k - 1])
    }

    width = Width(longest.bit_width())
    for gap in ticks { gaps.push(gap, width) }
    first_times.push(page[0])
    starts.push(gaps.size)
  }

  gaps.shrink_to_fit()
  first_times.shrink_to_fit()
  starts.shrink_to_fit()
  Timeline { calls: times.size, micros_per_tick, first_times, starts, gaps }
}

// Returns how many calls are earlier than this time.
pub fn Timeline.calls_before(self, time: Moment) -> Size {
  // The calls at one time may fill several pages, so this finds the last that starts before it.
  page = @first_times.partition_point(first => first < time) - 1
  if page < 0 { return 0 }

  width = Width((@starts[page + 1] - @starts[page]) / gaps_per_page)
  var ticks_left = (time.micros() - @first_times[page].micros()).ceil_div(@micros_per_tick)
  var at = @starts[page]
  end = min((page + 1) * page_size, @calls)
  for position in page * page_size + 1..end {
    ticks_left -= @gaps.read(at, width)
    if ticks_left <= 0 { return position }
    at += width
  }

  end
}

pub fn Timeline.size_in_bytes(self) -> Int {
  8 * (@first_times.size + @starts.size) + @gaps.size_in_bytes()
}

// Checks that the times are in order, and returns the most microseconds that divide every gap.
fn longest_tick(times: [Moment]) -> Int fails OutOfOrder {
  claim succeeds == every i in 1..times.size { times[i - 1] <= times[i] }

  var tick = 0
  for position in 1..times.size {
    gap = times[position].micros() - times[position - 1].micros()
    if gap < 0 { fail OutOfOrder { position } }
    if tick == 0 or gap % tick != 0 { tick = tick.gcd(gap) }
  }

  max(tick, 1)  // If there are no gaps, any tick will do.
}

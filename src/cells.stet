// The log's time is cut into equal cells, and each one's mark is the position at which it starts,
// divided by `1 << scale` to fit. The marks are few enough to stay cached, and between two of them
// a position can be guessed closely. So a query can ask for all of its memory at once, before it
// has the exact positions.

import ./pages { page_size }

pub type Cells {
  pub readonly first: Moment,
  pub readonly last: Moment,
  micros_bits: Int where 0 <= it < 63,
  pub readonly scale: Int where 0 <= it <= 25,
}

const calls_per_cell = 1024

pub spec fn Cells.are_for(self, times: [Moment]) -> Bool {
  times.size >> @scale < 1 << 32
    and if times.is_empty() {
      @first == @last
    } else {
      @first == times[0] and @last == times[times.size - 1]
    }
}

pub fn Cells.new(times: [Moment]) -> Cells {
  claim result.are_for(times)

  (first, last) = (times.first() else Moment.epoch(), times.last() else Moment.epoch())
  span = max(last.micros() - first.micros(), 0)
  micros_bits = (span / (times.size / calls_per_cell + 1)).bit_width()
  Cells { first, last, micros_bits, scale: max(times.size.bit_width() - 32, 0) }
}

// Returns a time's cell, or that of the nearer end if it's outside the log.
pub inline fn Cells.cell_of(self, time: Moment) -> Int { @offset_of(time) >> @micros_bits }

// Returns how far through its cell a time is, in units of 1 / 2^64.
pub inline fn Cells.part_of(self, time: Moment) -> u64 {
  (u64(@offset_of(time)) <<% (63 - @micros_bits)) <<% 1
}

// Returns the marks of the cells that start after the call at `from`, and no later than that at
// `last`. The calls between those have to be in order.
pub inline fn Cells.marks_between(self, times: [Moment], from: Size, last: Size) -> List<u32> {
  require from <= last < times.size
  proved require times.size >> @scale < 1 << 32
  claim result.size == max(@cell_of(times[last]) - @cell_of(times[from]), 0)

  var marks = List<u32>(), position = from
  (first_cell, last_cell) = (@cell_of(times[from]), @cell_of(times[last]))
  for cell in first_cell..last_cell {
    invariant from <= position <= last and marks.size == cell - first_cell

    micros = @first.micros() + ((cell + 1) << @micros_bits)
    while position + page_size < last and times[position + page_size].micros() < micros {
      position += page_size
    }

    earlier = times[position..min(position + page_size, last)].count(time => time.micros() < micros)
    marks.push(u32((position + earlier) >> @scale))
  }

  marks
}

// Returns the microseconds since the first call, or those of the nearer end if it's outside the
// log.
inline fn Cells.offset_of(self, time: Moment) -> Int {
  max(min(time, @last).micros() - @first.micros(), 0)
}

// Writes a chapter of pages. It's written by one core, and has its own tick.

part proofs/chapters

import cpu/simd512
import ./bits
import ./cells { Cells }
import ./pages { LeadWidth, TailWidth, Widths, bytes_per_bit, is_so_many, page_size }
import ./pieces
import ./ticks { OutOfOrder, Tick, go_by, in_order }

pub const pages_per_chapter = 256
pub const chapter_size = pages_per_chapter * page_size

pub type Written {
  pub readonly tick: Tick,
  pub readonly tails: List<u8>,
  pub readonly marks: List<u32>,
}
  claim @tails.size <= pieces.largest_piece

// A refusal is returned and not passed on, since a proof can't follow a failure out of a parallel
// loop.
pub type Attempt = written(Written) | refused(OutOfOrder)

// The last time is repeated to fill its page, and then two pages more. The first of those ends
// every search, and the second is there for a search to read past.
pub inline fn page_count(calls: Size) -> Size {
  if calls == 0 { 0 } else { (calls + page_size - 1) / page_size + 2 }
}

pub inline fn chapter_count(calls: Size) -> Size {
  (page_count(calls) + pages_per_chapter - 1) / pages_per_chapter
}

pub spec fn micros_at(times: [Moment], position: Int) -> Int {
  if times.is_empty() { 0 } else { times[max(min(position, times.size - 1), 0)].micros() }
}

// The ticks from the call at `start` to each one in its page, and to the next page's first.
pub spec fn ticks_from(times: [Moment], start: Int, micros_per_tick: Int) -> [Int] {
  range_list(0, page_size + 1)
    .map(k => (micros_at(times, start + k) - micros_at(times, start)) / max(micros_per_tick, 1))
}

// Whether this is the page for the calls from `start` on.
pub spec fn has_page(
  page: [u8],
  tails: [u8],
  lead_width: LeadWidth,
  micros_per_tick: Int,
  times: [Moment],
  start: Int,
) -> Bool {
  opaque

  is_steady(times, start, micros_per_tick)
    and pages.is_page(
      page,
      tails,
      lead_width,
      micros_at(times, start),
      ticks_from(times, start, micros_per_tick),
    )
}

// Whether a page's times are whole ticks apart.
pub spec fn is_steady(times: [Moment], start: Int, micros_per_tick: Int) -> Bool {
  every k in 0..=page_size {
    is_so_many(
      micros_at(times, start + k) - micros_at(times, start),
      ticks_from(times, start, micros_per_tick)[k],
      micros_per_tick,
    )
  }
}

// Whether these are the pages and the tails of the chapter with this number.
pub spec fn is_chapter(
  own: [u8],
  tails: [u8],
  lead_width: LeadWidth,
  micros_per_tick: Int,
  times: [Moment],
  number: Int,
) -> Bool {
  opaque

  stride = pages.size_in_bytes(lead_width)
  tails.size >= bits.spare_bytes
    and has_pages(
      own,
      tails[..tails.size - bits.spare_bytes],
      lead_width,
      micros_per_tick,
      times,
      number * chapter_size,
      own.size / stride,
    )
}

// Whether an attempt was refused just if the chapter's times are out of order, and else wrote it.
pub spec fn is_attempt(
  attempt: Attempt,
  own: [u8],
  lead_width: LeadWidth,
  layout: Cells,
  times: [Moment],
  number: Int,
) -> Bool {
  opaque

  is_ordered = in_order(times, number * chapter_size, (number + 1) * chapter_size + 1)
  match attempt {
    :written(written) => is_ordered and is_written(written, own, lead_width, layout, times, number)
    :refused(_) => not is_ordered
  }
}

pub spec fn is_written(
  written: Written,
  own: [u8],
  lead_width: LeadWidth,
  layout: Cells,
  times: [Moment],
  number: Int,
) -> Bool {
  is_chapter(own, written.tails, lead_width, written.tick.micros, times, number)
    and written.marks.size
      == first_cell(layout, times, number + 1) - first_cell(layout, times, number)
}

// The cell in which a chapter starts.
pub spec fn first_cell(layout: Cells, times: [Moment], number: Int) -> Int {
  if times.is_empty() {
    0
  } else {
    layout.cell_of(times[max(min(number * chapter_size, times.size - 1), 0)])
  }
}

// Fills in the pages of the chapter with this number.
pub simd fn write(
  times: [Moment],
  number: Size,
  lead_width: LeadWidth,
  layout: Cells,
  edit own: [u8],
) -> Attempt {
  require number < chapter_count(times.size),
    own.size <= pages_per_chapter * pages.size_in_bytes(lead_width)
  proved require times.size >> layout.scale < 1 << 32
  claim is_attempt(result, own, lead_width, layout, times, number)

  simd512.enable()
  (first, last) =
    (min(number * chapter_size, times.size - 1), min((number + 1) * chapter_size, times.size - 1))
  tick = Tick.of(times, first, last + 1) catch problem { return :refused(problem) }
  tails = write_pages(times, number * chapter_size, tick, lead_width, edit own)

  :written(Written { tick, tails, marks: layout.marks_between(times, first, last) })
}

// Returns the tails.
inline fn write_pages(
  times: [Moment],
  from: Size,
  tick: Tick,
  lead_width: LeadWidth,
  edit own: [u8],
) -> List<u8> {
  spec count = own.size / pages.size_in_bytes(lead_width)

  require times.size > 0,
    from <= 1 << 55,
    own.size <= pages_per_chapter * pages.size_in_bytes(lead_width)
  proved require go_by(
    times,
    min(from, times.size - 1),
    min(from + chapter_size, times.size - 1) + 1,
    tick.micros,
  )
  claim bits.spare_bytes <= result.size <= pieces.largest_piece
  claim has_pages(
    own,
    result[..result.size - bits.spare_bytes],
    lead_width,
    tick.micros,
    times,
    from,
    count,
  )

  stride = pages.size_in_bytes(lead_width)
  prove count <= pages_per_chapter and count * stride <= own.size
  prove every index in 0..count { is_regular(times, from + index * page_size, tick.micros) } by {
    page_is_regular(
      times,
      min(from, times.size - 1),
      min(from + chapter_size, times.size - 1) + 1,
      tick.micros,
      from + index * page_size,
    )
  }

  widths = List.filled_by(
    own.size / stride,
    index => tail_width_for(times, from + index * page_size, tick, lead_width),
  )
  var tails = List<u8>.filled(bytes_per_bit * widths.sum(width => Int(width)) + bits.spare_bytes, 0)
  var widths_before = 0
  for index, tail_width in widths {
    invariant 0 <= widths_before <= 56 * index
      and widths_before == widths[..index].sum(width => Int(width))

    spec (own_before, tails_before) = (own, tails[..bytes_per_bit * widths_before])
    write_page(
      times,
      from + index * page_size,
      tick,
      (lead_width, tail_width),
      u16(widths_before),
      edit own[index * stride..(index + 1) * stride],
      edit tails,
    )
    widths_before += tail_width
    proof one_more_page(
      own_before,
      tails_before,
      own,
      tails[..bytes_per_bit * widths_before],
      lead_width,
      tick.micros,
      times,
      from,
      index,
    )
  }

  tails
}

inline fn tail_width_for(
  times: [Moment],
  start: Size,
  tick: Tick,
  lead_width: LeadWidth,
) -> TailWidth {
  require times.size > 0
  proved require is_regular(times, start, tick.micros)
  claim pages.fit(ticks_from(times, start, tick.micros), (lead_width, result))

  last = times.size - 1
  span = tick.between(times[min(start, last)], times[min(start + page_size, last)])
  width = pages.width_for(span)
  proof splits_width(span, width, lead_width)
  max(width - lead_width, 0)
}

inline fn write_page(
  times: [Moment],
  start: Size,
  tick: Tick,
  widths: Widths,
  widths_before: u16,
  edit page: [u8],
  edit tails: [u8],
) {
  spec at = bytes_per_bit * widths_before
  spec end = at + bytes_per_bit * widths.1

  require times.size > 0, page.size == pages.size_in_bytes(widths.0)
  require tails.size >= bytes_per_bit * (Int(widths_before) + widths.1) + bits.spare_bytes
  proved require is_regular(times, start, tick.micros)
    and pages.fit(ticks_from(times, start, tick.micros), widths)
  claim has_page(page, tails[..end], widths.0, tick.micros, times, start)
    and tails[..at] == (old tails)[..at]

  rest = times[min(start, times.size - 1)..]

  // This core will most likely write the next chapter too.
  for k in 0..page_size by 8 { rest.prefetch(chapter_size + k) }

  padded = if rest.size < page_size {
    List.filled_by(page_size, k => rest[min(k, rest.size - 1)])
  } else {
    []
  }

  calls = if padded.is_empty() { rest } else { padded[..] }
  spec counts = ticks_from(times, start, tick.micros)
  prove calls.size >= page_size
    and every k in 0..page_size { calls[k].micros() == micros_at(times, start + k) }
  prove is_steady(times, start, tick.micros) and pages.are_ticks(counts, calls, tick.micros)
  pages.write(
    calls,
    tick,
    widths,
    widths_before,
    edit page,
    edit tails[bytes_per_bit * Int(widths_before)..],
    proof_only(counts),
  )
}

// Whether these are the first pages for the calls from `from` on.
spec fn has_pages(
  own: [u8],
  tails: [u8],
  lead_width: LeadWidth,
  micros_per_tick: Int,
  times: [Moment],
  from: Int,
  count: Int,
) -> Bool {
  opaque

  every index in 0..count {
    has_page(
      pieces.chunk_of(own, index, pages.size_in_bytes(lead_width)),
      tails,
      lead_width,
      micros_per_tick,
      times,
      from + index * page_size,
    )
  }
}

// Whether a page's times are whole ticks apart, and in order.
spec fn is_regular(times: [Moment], start: Int, micros_per_tick: Int) -> Bool {
  opaque

  counts = ticks_from(times, start, micros_per_tick)
  is_steady(times, start, micros_per_tick)
    and counts[0] == 0
    and counts[page_size] <= 1 << 60
    and every later in 0..=page_size {
      every earlier in 0..=later { counts[earlier] <= counts[later] }
    }
}

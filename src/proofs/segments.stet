// The lemmas for segments.stet.

part of segments

// A common reason's calls are its digit's. A digit that repeats an earlier one's id has none.
pub proof fn counts_digit(calls: Calls, digit: Int, position: Int) {
  spec id = calls.common[digit]

  require calls.are_consistent(), 0 <= digit < rare_digit, 0 <= position <= calls.ids.size

  claim occurrences(calls.digits, u8(digit), position)
    == if digit_in(calls.common, id) == digit { occurrences(calls.ids, id, position) } else { 0 }

  decreases position

  if position > 0 { counts_digit(calls, digit, position - 1) }
}

// A rare reason's calls are in the row, which has no others.
pub proof fn counts_rare(segment: Segment, id: Id, position: Int) {
  spec calls = segment.model.calls

  require 0 <= position <= calls.ids.size

  claim occurrences(segment.model.rare, id, calls.rare_before(position))
    == if calls.is_rare(id) { occurrences(calls.ids, id, position) } else { 0 }

  counts_gathered(calls, segment.model.rare, id, position)
}

// What the rest of the package needs of a segment's model.
pub proof fn unpack(segment: Segment) {
  spec model = segment.model

  claim model.calls.are_consistent() and model.calls.digits.size == line_size * model.lines.size
  claim every number, line in model.lines { line.holds(model.calls.digits, number * line_size) }
  claim segment.rare_calls == model.calls.rare_before(model.calls.ids.size)
    and segment.rare_calls <= model.rare.size
  claim every id in model.rare { id < model.calls.reason_count }
  claim rare.is_row(model.row, HighBits(segment.high_bits), model.rare)
}

// The peaks of the lines that a range touches limit each rare reason's calls in it.
pub proof fn peaks_limit(segment: Segment, from: Int, to: Int) {
  spec model = segment.model

  require 0 <= from < to <= model.calls.ids.size, to <= segment_size

  claim model.calls.have_peak(
    model.peaks[(to - 1) / line_size + 1] - model.peaks[from / line_size],
    from,
    to,
  )

  (first, end) = (from / line_size, (to - 1) / line_size + 1)
  peaks_add_up(model.calls, model.peaks, model.lines.size, first, end)
  prove every id: Id {
    occurrences(model.calls.ids, id, to) - occurrences(model.calls.ids, id, from)
      <= occurrences(model.calls.ids, id, end * line_size)
        - occurrences(model.calls.ids, id, first * line_size)
  }
}

proof fn peaks_add_up(calls: Calls, peaks: Peaks, line_count: Int, first: Int, end: Int) {
  require calls.have_peaks(peaks, line_count), 0 <= first <= end <= line_count <= lines_per_segment
  claim calls.have_peak(peaks[end] - peaks[first], first * line_size, end * line_size)
  decreases end - first

  if first < end { peaks_add_up(calls, peaks, line_count, first, end - 1) }
}

proof fn counts_gathered(calls: Calls, row: [Id], id: Id, position: Int) {
  require calls.are_consistent(),
    calls.are_gathered(row, calls.digits.size),
    0 <= position <= calls.ids.size
  claim occurrences(row, id, calls.rare_before(position))
    == if calls.is_rare(id) { occurrences(calls.ids, id, position) } else { 0 }
  decreases position

  if position > 0 { counts_gathered(calls, row, id, position - 1) }
}

proof fn skips_common(
  calls: Calls,
  ids: [Id],
  kept: Int,
  counts: [u16; 1024],
  peak: Int,
  start: Int,
  from: Int,
  to: Int,
) {
  require calls.are_consistent(), 0 <= start <= from <= to <= calls.digits.size
  require calls.are_compacted(ids, kept, from), calls.are_tallied(counts, peak, start, from)
  require every k in from..to { calls.digits[k] != rare_digit }
  claim calls.are_compacted(ids, kept, to), calls.are_tallied(counts, peak, start, to)
  claim ids.size == calls.digits.size
    and kept <= to
    and (to >= calls.ids.size or ids[to] == calls.ids[to])
  claim every count in counts { count <= to - start }

  counting.counts_none(calls.digits, u8(rare_digit), from, to)
  counting.counts_grow(calls.digits, u8(rare_digit), start, to)
  prove every id: Id {
    if calls.is_rare(id) {
      occurrences(calls.ids, id, to) == occurrences(calls.ids, id, from)
    }
  } by {
    if calls.is_rare(id) { counting.counts_none(calls.ids, id, from, to) }
  }
}

proof fn keeps_rare(calls: Calls, before: [Id], ids: [Id], kept: Int, position: Int) {
  require calls.are_consistent(), calls.are_compacted(before, kept, position)
  require 0 <= kept <= position < before.size,
    position < calls.digits.size,
    calls.digits[position] == rare_digit
  require ids == before.with_item_at(kept, before[position])
  claim calls.are_compacted(ids, kept + 1, position + 1)
}

proof fn tallies_rare(
  calls: Calls,
  before: [u16; 1024],
  counts: [u16; 1024],
  old_peak: Int,
  peak: Int,
  start: Int,
  position: Int,
  id: Id,
) {
  require calls.are_tallied(before, old_peak, start, position),
    0 <= position < calls.ids.size,
    calls.ids[position] == id
  require every k in 0..1024 { counts[k] == before[k] + Int(k == id % 1024) }
  require peak == max(old_peak, counts[id % 1024])
  require position < calls.digits.size, calls.digits[position] == rare_digit
  claim calls.are_tallied(counts, peak, start, position + 1)
}

// A call's id is its digit's, or else the next in the row.
pub proof fn finds_id(segment: Segment, position: Int) {
  spec calls = segment.model.calls
  spec digit = calls.digits[position]

  require 0 <= position < calls.ids.size

  claim position < calls.digits.size and digit <= rare_digit
  claim calls.rare_before(position + 1) == calls.rare_before(position) + Int(digit == rare_digit)
  claim if digit == rare_digit {
    segment.model.rare.get(calls.rare_before(position)) == calls.ids[position]
  } else {
    segment.common[digit] == calls.ids[position]
  }
}

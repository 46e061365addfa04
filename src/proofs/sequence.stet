// The lemmas for sequence.stet.

part of sequence

// `past` is 1 for the place after the call at `position`, and 0 for the one before it.
proof fn place_is_at(log: Sequence, place: Place, position: Int, past: Int) {
  require 0 <= position < log.calls, 0 <= past <= 1
  require log.lines[position / line_size].is_split(place, position / 128 % 2, position % 128 + past)
  claim place.is_at(
    log.segments[position / segment_size].model.calls.digits,
    position % segment_size + past,
  )

  own = log.segments[position / segment_size]
  number = position % segment_size / line_size
  lines.place_is_at(
    own.model.lines[number],
    place,
    own.model.calls.digits,
    number * line_size,
    position / 128 % 2,
    position % 128 + past,
  )
}

pub proof fn has_row(log: Sequence, index: Int) {
  spec own = log.segments[index]

  require 0 <= index < log.segments.size

  claim own.rare_at <= log.rare_rows.size
  claim rare.is_row(log.rare_rows[own.rare_at..], HighBits(own.high_bits), own.model.rare)
  claim own.rare_calls <= own.model.rare.size
    and every id in own.model.rare { id < log.reasons.size }
}

// A segment's own count of a reason is the log's, from where the segment starts.
proof fn counts_within(log: Sequence, index: Int, id: Id, offset: Int) {
  spec start = index * segment_size
  spec ids = log.segments[index].model.calls.ids

  require 0 <= index < log.segments.size, 0 <= offset <= min(segment_size, log.calls - start)

  claim ids.size == min(segment_size, log.calls - start)
  claim occurrences(ids, id, offset) == log.calls_for(id, start, start + offset)

  counting.counts_agree(log.ids, id, start, ids, id, offset)
}

// What an end's ranks say about a reason.
pub proof fn counts_at_end(log: Sequence, end: End, position: Int, id: Id) {
  spec digit = digit_in(end.own.common, id)
  spec calls = log.calls_for(id, end.segment * segment_size, position)
  spec among_rare = log.among_rare(id, end.segment, end.running(rare_digit))

  require log.has_end(end, position)

  claim if digit == rare_digit {
    among_rare == calls
  } else {
    among_rare == 0 and end.running(digit) == calls
  }

  claim 0 <= end.running(rare_digit) <= end.own.rare_calls <= end.own.model.rare.size

  offset = position - end.segment * segment_size
  model = end.own.model
  prove end.place.is_at(model.calls.digits, offset)
  segments.unpack(end.own)
  counts_within(log, end.segment, id, offset)
  segments.counts_rare(end.own, id, offset)
  counting.counts_grow(model.calls.digits, u8(rare_digit), offset, model.calls.ids.size)
  if digit < rare_digit { segments.counts_digit(model.calls, digit, offset) }
}

pub proof fn counts_whole_row(log: Sequence, index: Int, id: Id) {
  spec start = index * segment_size
  spec end = min(start + segment_size, log.calls)

  require 0 <= index < log.segments.size

  claim log.among_rare(id, index, log.segments[index].rare_calls)
    == if log.is_rare_in(id, index) { log.calls_for(id, start, end) } else { 0 }

  segments.unpack(log.segments[index])
  segments.counts_rare(log.segments[index], id, end - start)
}

proof fn ranks_grow(log: Sequence, start: End, from: Int, end: End, to: Int, digit: Digit) {
  require log.has_end(start, from), log.has_end(end, to), start.segment == end.segment, from <= to
  claim 0 <= start.running(digit) <= end.running(digit) <= start.running(digit) + to - from

  edge = start.segment * segment_size
  digits = start.own.model.calls.digits
  counting.counts_grow(digits, u8(digit), from - edge, to - edge)
}

proof fn counts_between_ends(log: Sequence, start: End, from: Int, end: End, to: Int, digit: Int) {
  require log.has_end(start, from), log.has_end(end, to), from <= to, 0 <= digit < rare_digit
  require start.segment == end.segment, start.segment == from / segment_size
  claim log.is_digit_count(end.running(digit) - start.running(digit), digit, from, to)

  edge = start.segment * segment_size
  calls = start.own.model.calls
  id = start.own.common[digit]
  prove start.place.is_at(calls.digits, from - edge) and end.place.is_at(calls.digits, to - edge)
  ranks_grow(log, start, from, end, to, digit)
  counts_within(log, start.segment, id, from - edge)
  counts_within(log, start.segment, id, to - edge)
  segments.counts_digit(calls, digit, from - edge)
}

proof fn peaks_limit(log: Sequence, from: Int, to: Int) {
  spec index = from / segment_size
  spec limit = log.peaks[index][(to - 1) / line_size % lines_per_segment + 1]
    - log.peaks[index][from / line_size % lines_per_segment]

  require 0 <= from < to <= min((index + 1) * segment_size, log.calls)

  claim limit >= 0 and every id: Id {
    not log.is_rare_in(id, index) or log.calls_for(id, from, to) <= limit
  }

  edge = index * segment_size
  own = log.segments[index]
  segments.peaks_limit(own, from - edge, to - edge)
  prove every id: Id {
    not log.is_rare_in(id, index) or log.calls_for(id, from, to) <= limit
  } by {
    counts_within(log, index, id, from - edge)
    counts_within(log, index, id, to - edge)
  }
}

pub proof fn counts_are_bounded(log: Sequence, id: Id, from: Int, to: Int) {
  require 0 <= from <= to
  claim 0 <= log.calls_for(id, from, to) <= min(to - from, log.calls)
  claim id < log.reasons.size or log.calls_for(id, from, to) == 0
}

pub proof fn stops_at_end(log: Sequence, position: Int) {
  claim every id: Id {
    log.before(id, position) == log.before(id, min(position, log.calls))
  }
}

pub proof fn ids_are_listed(found: [Found], id: Id) {
  claim found.map(one => one.id).count_of(id) == times_listed(found, id)
  decreases found.size

  if found.size > 0 { ids_are_listed(found[..found.size - 1], id) }
}

// What it takes to read the calls between two ends in one segment.
proof fn can_unpack(log: Sequence, start: End, from: Int, end: End, to: Int) {
  spec model = start.own.model
  spec edge = start.segment * segment_size

  require log.has_end(start, from), log.has_end(end, to), start.segment == end.segment, from <= to

  claim start.running(rare_digit) == model.calls.rare_before(from - edge)
    and end.running(rare_digit) == model.calls.rare_before(to - edge)
  claim start.running(rare_digit) <= end.running(rare_digit) <= min(model.rare.size, segment_size)
  claim model.rare.size % group_size == 0
  claim model.calls.ids == chunk_of(log.ids, start.segment, segment_size)

  ranks_grow(log, start, from, end, to, rare_digit)
  counts_at_end(log, end, to, 0)
  prove start.place.is_at(model.calls.digits, from - edge)
    and end.place.is_at(model.calls.digits, to - edge)
}

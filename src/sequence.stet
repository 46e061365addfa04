// The log's reasons, compressed, in a form that counts a reason without reading the calls one by
// one. The log is cut into segments, which segments.stet describes.

part search, unpacking, proofs/sequence

import masks
import cpu/simd512
import ./alphabet { Alphabet, Id, Reason, are_distinct, are_ids_of }
import ./bytes_per
import ./counters { Bins, Counter, LowIds, Sieve, has_counted, has_gained }
import ./counting { occurrences }
import ./footprint
import ./limits { Count, Rank }
import ./lines { Digit, Line, Place, line_size }
import ./pieces { Pieces, chunk_of, largest_piece, pieces_per_round }
import ./rare { HighBits, RareRow, group_size }
import ./segments { Peaks, Segment, Written, digit_in, lines_per_segment, rare_digit, segment_size }

// `ids` is what has been compressed: the id of each call.
pub type Sequence {
  pub readonly calls: Count,
  pub readonly reasons: List<Reason>,
  pub readonly ids: ProofOnly<List<Id>>,
  pub readonly segments: List<Segment>,
  lines: List<Line>,
  rare_rows: List<u8>,
  peaks: List<Peaks>,
}
  where segments.size == (calls + segment_size - 1) / segment_size
    and lines.size == (calls + line_size - 1) / line_size
    and peaks.size == segments.size
    and reasons.size <= 1 << 32
  claim @ids.size == @calls and every id in @ids { id < @reasons.size }
  claim are_distinct(@reasons)
  claim every index, segment in @segments {
    has_calls(segment, chunk_of(@ids, index, segment_size), @reasons.size)
      and is_stored(segment, chunk_of(@lines, index, lines_per_segment), @rare_rows, @peaks[index])
  }

// One end of a range that has calls. It's in the segment and the line of the call that it touches.
pub type End { pub readonly segment: Size, pub readonly own: read Segment, place: Place }
  claim every digit in 0..16 { @place.running(digit) >= 0 }

// The calls `from..to`, of which there's at least one, with both ends found.
pub type Span {
  pub readonly from: Size,
  pub readonly to: Size,
  pub readonly start: End,
  pub readonly end: End,
}

// The segments that have been written so far, apart from their lines.
type Draft { segments: List<Segment>, peaks: List<Peaks>, rare_rows: Pieces }
  claim @peaks.size == @segments.size
  claim @rare_rows.contents.size <= @segments.size * largest_piece
  claim every index, segment in @segments {
    appears_at(@rare_rows.contents, segment.model.row, segment.rare_at)
      and @peaks[index] == segment.model.peaks
  }

type Attempt = written(Written) | unknown(List<Reason>)

// Adding calls to a counter takes at most so much of its room for each: one for each digit.
pub const room_per_call = 16

// How many calls a reason has before a position.
pub spec fn Sequence.before(self, id: Id, position: Int) -> Int { occurrences(@ids, id, position) }

// How many of the calls `from..to` a reason has.
pub spec fn Sequence.calls_for(self, id: Id, from: Int, to: Int) -> Int {
  @before(id, to) - @before(id, from)
}

// How many of a segment's first so many rare calls a reason has.
pub spec fn Sequence.among_rare(self, id: Id, segment: Int, rare_calls: Int) -> Int {
  if @segments.get(segment) is some(own) { occurrences(own.model.rare, id, rare_calls) } else { 0 }
}

// Whether an end is at this position.
pub spec fn Sequence.has_end(self, end: End, position: Int) -> Bool {
  start = end.segment * segment_size
  end.segment < @segments.size
    and end.own == @segments[end.segment]
    and start <= position <= min(start + segment_size, @calls)
    and end.has_ranks(position - start)
}

pub spec fn Sequence.has_span(self, span: Span) -> Bool {
  span.from < span.to
    and span.start.segment == span.from / segment_size
    and span.end.segment == (span.to - 1) / segment_size
    and @has_end(span.start, span.from)
    and @has_end(span.end, span.to)
}

pub fn Sequence.new(log: [Reason]) -> Sequence {
  claim result.calls == log.size and are_ids_of(result.ids, log, result.reasons)

  // Most reasons are met at the start. A segment that meets a new one is written again once it has
  // been added, which saves a pass over the whole log to look for them.
  var alphabet = Alphabet.new()
  alphabet.add(log.first_items(4 * segment_size))

  count = log.size.ceil_div(segment_size)
  var lines = List.filled(log.size.ceil_div(line_size), Line.blank())
  var draft = Draft.new(count)
  for round in 0..count.ceil_div(pieces_per_round) {
    invariant draft.segments.size == min(round * pieces_per_round, count)

    // Later reasons get higher ids, so what has been written stays right as the alphabet grows.
    invariant are_written(draft.segments, log, alphabet.reasons, lines)

    first = round * pieces_per_round
    written =
      write_round(log, first, min(count - first, pieces_per_round), edit alphabet, edit lines)
    draft.add(written)
  }

  draft.finish(log, copy alphabet.reasons, lines)
}

pub inline fn Sequence.span(self, from: Size, to: Size) -> Span {
  require from < to <= @calls
  claim result.from == from and result.to == to and @has_span(result)

  Span { from, to, start: @start_at(from), end: @end_at(to) }
}

// Returns the start of a range whose first call is at `from`.
pub inline fn Sequence.start_at(self, from: Size) -> End {
  require from < @calls
  claim result.segment == from / segment_size and @has_end(result, from)

  segment = from / segment_size
  place = @lines[from / line_size].before(from)
  proof place_is_at(self, place, from, 0)
  End { segment, own: @segments[segment], place }
}

// Returns the end of a range whose last call is just before `to`.
pub inline fn Sequence.end_at(self, to: Size) -> End {
  require 0 < to <= @calls
  claim result.segment == (to - 1) / segment_size and @has_end(result, to)

  last = Size(to - 1)
  segment = last / segment_size
  place = @lines[last / line_size].after(last)
  proof place_is_at(self, place, last, 1)
  End { segment, own: @segments[segment], place }
}

// Returns the digit that a reason has in this end's segment.
pub inline fn End.digit_of(self, id: Id) -> Digit {
  claim result == digit_in(@own.common, id)

  @own.digit_of(id)
}

// Returns how many calls have a digit, from the start of the segment up to this end.
pub inline fn End.rank(self, digit: Digit) -> Rank {
  claim result == @running(digit)

  @place.rank(digit)
}

pub spec fn End.running(self, digit: Digit) -> Int { @place.running(digit) }

// Returns how many rare calls this end's segment has.
pub inline fn End.rare_calls(self) -> Rank { @own.rare_calls }

// Returns at least the most calls that a rare reason has in a segment.
pub fn Sequence.rare_limit_in(self, segment: Size) -> Rank {
  require segment < @segments.size
  claim every id: Id {
    @among_rare(id, segment, @segments[segment].rare_calls) <= result
  }

  (from, to) = (segment * segment_size, min((segment + 1) * segment_size, @calls))
  prove every id: Id {
    @among_rare(id, segment, @segments[segment].rare_calls)
      == if @is_rare_in(id, segment) { @calls_for(id, from, to) } else { 0 }
  } by {
    counts_whole_row(self, segment, id)
  }

  @rare_limit(from, to)
}

pub spec fn Sequence.is_rare_in(self, id: Id, segment: Int) -> Bool {
  @segments.get(segment) is some(own) and digit_in(own.common, id) == rare_digit
}

// Returns how many of the calls `from..to` a reason has. Where it's rare, that takes a step for
// each 64 rare calls.
pub simd fn Sequence.count(self, id: Id, from: Size, to: Size) -> Count {
  require from <= to <= @calls
  claim result == @calls_for(id, from, to)

  var count: Count = 0, done = from
  while done < to {
    invariant from <= done <= to and count == @calls_for(id, from, done)

    next = min(to, next_edge(done))
    count += @count_in_segment(id, done, next)
    done = next
  }

  count
}

// Returns how many of the calls `from..to` each of some reasons has.
pub simd fn Sequence.count_each(self, ids: [Id], from: Size, to: Size) -> List<Size> {
  require from <= to <= @calls
  claim result.size == ids.size and every k, id in ids { result[k] == @calls_for(id, from, to) }

  simd512.enable()

  // Counting a few singly is quicker than reading every call. Those with the highest ids are
  // chosen, so that the rest need few bins. Ids that are too high for a bin share some spare ones.
  singly = 16
  if ids.size <= singly { return ids.map(id => Size(@count(id, from, to))) }

  apart = ids.sorted()[ids.size - singly]
  var low = LowIds { counts: List.filled(Int(apart) + 64, 0), apart }
  @add_to(edit low, from, to)
  ids.map(id => if id < apart { low.counts[id] } else { @count(id, from, to) })
}

// Adds the calls `from..to` to a counter.
pub inline fn Sequence.add_to<C: Counter>(self, edit counter: C, from: Size, to: Size) {
  require from <= to <= @calls
  proved require counter.limit() >= @reasons.size and counter.room() >= room_per_call * (to - from)
  claim counter.limit() == (old counter).limit()
    and counter.room() >= (old counter).room() - room_per_call * (to - from)
  claim every id: Id {
    has_gained(counter, old counter, id, @calls_for(id, from, to))
  }

  var done = from
  while done < to {
    invariant counter.room() >= (old counter).room() - room_per_call * (done - from)
    invariant every id: Id {
      has_gained(counter, old counter, id, @calls_for(id, from, done))
    }

    next = min(to, next_edge(done))
    @add_rare_to(edit counter, done, next)
    @add_common_to(edit counter, done, next)
    done = next
  }
}

// Does what `add_to` does within one segment, but leaves out the rare calls.
pub inline fn Sequence.add_common_to<C: Counter>(self, edit counter: C, from: Size, to: Size) {
  require from < to <= min(next_edge(from), @calls)
  proved require counter.limit() >= @reasons.size and counter.room() >= rare_digit * (to - from)
  claim counter.limit() == (old counter).limit()
    and counter.room() >= (old counter).room() - rare_digit * (to - from)
  claim every id: Id {
    has_gained(
      counter,
      old counter,
      id,
      if @is_rare_in(id, from / segment_size) { 0 } else { @calls_for(id, from, to) },
    )
  }

  own = @segments[from / segment_size]
  counts = @digit_counts(from, to)
  for digit in 0..rare_digit {
    invariant counter.limit() == (old counter).limit()
      and counter.room() >= (old counter).room() - digit * (to - from)
    invariant every id: Id {
      has_gained(
        counter,
        old counter,
        id,
        if digit_in(own.common, id) < digit { @calls_for(id, from, to) } else { 0 },
      )
    }

    prove (digit + 1) * (to - from) <= rare_digit * (to - from)
    counter.add(own.common[digit], Rank(counts[digit]))
  }
}

// Returns the rare calls of a segment.
pub inline fn Sequence.rare_row(self, end: End) -> RareRow {
  proved require end.segment < @segments.size and end.own == @segments[end.segment]
  claim result.ids == end.own.model.rare

  RareRow.new(
    @rare_rows[end.own.rare_at..],
    HighBits(end.own.high_bits),
    proof_only(end.own.model.rare),
  )
}

// Starts to fetch what it takes to count a common reason up to about this position.
pub inline fn Sequence.prefetch(self, position: Size) {
  if @lines.get(position / line_size) is some(line) { line.prefetch(position) }
  @segments.prefetch(position / segment_size)
}

// Starts to fetch the peaks that a search from about this position reads.
pub inline fn Sequence.prefetch_peaks(self, position: Size) {
  if @peaks.get(position / segment_size) is some(peaks) {
    peaks.prefetch(position / line_size % lines_per_segment)
  }
}

pub fn Sequence.size_in_bytes(self) -> Int {
  footprint.of_list(@reasons.size, bytes_per.reason)
    + footprint.of_pushed_list(@segments.size, bytes_per.segment)
    + footprint.of_list(@lines.size, bytes_per.line)
    + footprint.of_list(@rare_rows.size, bytes_per.byte)
    + footprint.of_list(@peaks.size, bytes_per.peaks)
}

// Returns where the segment after a position's starts.
pub inline fn next_edge(position: Size) -> Int { (position / segment_size + 1) * segment_size }

inline fn Sequence.count_in_segment(self, id: Id, from: Size, to: Size) -> Int {
  require from < to <= min(next_edge(from), @calls)
  claim result == @calls_for(id, from, to)

  (start, end) = (@start_at(from), @end_at(to))
  digit = start.digit_of(id)
  (before, through) = (start.rank(digit), end.rank(digit))
  proof {
    counts_at_end(self, start, from, id)
    counts_at_end(self, end, to, id)
    ranks_grow(self, start, from, end, to, digit)
  }

  if digit == rare_digit { @rare_row(start).count(id, before, through) } else { through - before }
}

inline fn Sequence.add_rare_to<C: Counter>(self, edit counter: C, from: Size, to: Size) {
  require from < to <= min(next_edge(from), @calls)
  proved require counter.limit() >= @reasons.size and counter.room() >= to - from
  claim counter.limit() == (old counter).limit()
    and counter.room() >= (old counter).room() - (to - from)
  claim every id: Id {
    has_gained(
      counter,
      old counter,
      id,
      if @is_rare_in(id, from / segment_size) { @calls_for(id, from, to) } else { 0 },
    )
  }

  (start, end) = (@start_at(from), @end_at(to))
  (row, before, through) = (@rare_row(start), start.rank(rare_digit), end.rank(rare_digit))
  proof {
    ranks_grow(self, start, from, end, to, rare_digit)
    prove through <= row.ids.size by { counts_at_end(self, end, to, 0) }
    prove every id: Id {
      row.ids[before..through].count_of(id)
        == if @is_rare_in(id, start.segment) { @calls_for(id, from, to) } else { 0 }
    } by {
      counts_at_end(self, start, from, id)
      counts_at_end(self, end, to, id)
      counting.counts_slice(row.ids, id, before, through)
    }
  }

  row.prefetch(before, min(through, before + 1024))
  row.add_to(edit counter, before, through)
}

// Returns how many of the calls `from..to` each digit has. They're in one segment.
inline fn Sequence.digit_counts(self, from: Size, to: Size) -> [i32; 16] {
  require from < to <= min(next_edge(from), @calls)
  claim every digit in 0..rare_digit { @is_digit_count(result[digit], digit, from, to) }

  (start, end) = (@start_at(from), @end_at(to))
  prove every digit in 0..rare_digit {
    @is_digit_count(end.running(digit) - start.running(digit), digit, from, to)
  } by {
    counts_between_ends(self, start, from, end, to, digit)
  }

  start.place.counts_up_to(end.place)
}

// A digit that repeats an earlier one's id has no calls.
spec fn Sequence.is_digit_count(self, count: Int, digit: Int, from: Int, to: Int) -> Bool {
  require 0 <= digit < rare_digit

  own = @segments.get(from / segment_size) else return false
  id = own.common[digit]
  id < @reasons.size
    and 0 <= count <= to - from
    and count == if digit_in(own.common, id) == digit { @calls_for(id, from, to) } else { 0 }
}

// Returns at least the most calls that a rare reason has in `from..to`, which is in one segment.
inline fn Sequence.rare_limit(self, from: Size, to: Size) -> Rank {
  require from < to <= min(next_edge(from), @calls)
  claim every id: Id {
    not @is_rare_in(id, from / segment_size) or @calls_for(id, from, to) <= result
  }

  proof peaks_limit(self, from, to)
  peaks = @peaks[from / segment_size]
  Int(peaks[(to - 1) / line_size % lines_per_segment + 1])
    - peaks[from / line_size % lines_per_segment]
}

fn Draft.new(segment_count: Size) -> Draft {
  claim result.segments.is_empty()

  var draft = Draft { segments: [], peaks: [], rare_rows: Pieces.new() }
  draft.segments.reserve_exact(segment_count)
  draft.peaks.reserve_exact(segment_count)
  draft
}

fn Draft.add(edit self, written: [Written]) {
  proved require @segments.size + written.size <= 1 << 32
  claim follow(@segments, old @segments, written)

  starts = @rare_rows.add(written.map(one => one.rare_row[..]))
  for done, one in written {
    @segments.push(one.segment.placed_at(starts[done]))
    @peaks.push(one.peaks)
  }
}

fn Draft.finish(
  take self,
  log: [Reason],
  take reasons: List<Reason>,
  take lines: List<Line>,
) -> Sequence {
  proved require @segments.size == log.size.ceil_div(segment_size)
    and lines.size == log.size.ceil_div(line_size)
  proved require are_distinct(reasons) and reasons.size <= 1 << 32
  proved require are_written(@segments, log, reasons, lines)
  claim result.calls == log.size and are_ids_of(result.ids, log, result.reasons)

  Draft { segments, peaks, rare_rows } = take self
  spec ids = joined_ids(segments, log.size)
  Sequence {
    calls: log.size,
    reasons,
    ids: proof_only(ids),
    segments,
    lines,
    rare_rows: rare_rows.finish(),
    peaks,
  }
}

// Writes `count` segments on all cores, from segment `first` on, and adds their new reasons.
fn write_round(
  log: [Reason],
  first: Size,
  count: Size,
  edit alphabet: Alphabet,
  edit lines: [Line],
) -> List<Written> {
  require lines.size == log.size.ceil_div(line_size),
    first + count <= log.size.ceil_div(segment_size)
  claim (old alphabet).reasons.is_prefix_of(alphabet.reasons)
  claim every index in 0..first {
    chunk_of(lines, index, lines_per_segment) == chunk_of(old lines, index, lines_per_segment)
  }

  claim result.size == count
  claim every k, one in result {
    is_written(
      one.segment,
      chunk_of(log, first + k, segment_size),
      alphabet.reasons,
      chunk_of(lines, first + k, lines_per_segment),
    )
  }

  attempts = attempt_round(log, first, count, alphabet, edit lines)
  for done, attempt in attempts {
    invariant alphabet.extends(old alphabet)
    invariant every k in 0..done { is_learned(attempts[k], alphabet) }

    if attempt is :unknown(reasons) { alphabet.add(reasons) }
  }

  finish_round(log, first, attempts, alphabet, edit lines)
}

fn attempt_round(
  log: [Reason],
  first: Size,
  count: Size,
  alphabet: Alphabet,
  edit lines: [Line],
) -> List<Attempt> {
  require lines.size == log.size.ceil_div(line_size),
    first + count <= log.size.ceil_div(segment_size)
  claim every index in 0..first {
    chunk_of(lines, index, lines_per_segment) == chunk_of(old lines, index, lines_per_segment)
  }

  claim result.size == count
  claim every k, attempt in result {
    is_attempt(
      attempt,
      chunk_of(log, first + k, segment_size),
      alphabet,
      chunk_of(lines, first + k, lines_per_segment),
    )
  }

  pieces.map_chunks(edit lines, lines_per_segment, first, count, (k, edit own) => {
    attempt_segment(log, first + k, alphabet, edit own)
  })
}

fn finish_round(
  log: [Reason],
  first: Size,
  attempts: [Attempt],
  alphabet: Alphabet,
  edit lines: [Line],
) -> List<Written> {
  require lines.size == log.size.ceil_div(line_size),
    first + attempts.size <= log.size.ceil_div(segment_size)
  proved require every k, attempt in attempts {
    can_finish(
      attempt,
      chunk_of(log, first + k, segment_size),
      alphabet,
      chunk_of(lines, first + k, lines_per_segment),
    )
  }

  claim every index in 0..first {
    chunk_of(lines, index, lines_per_segment) == chunk_of(old lines, index, lines_per_segment)
  }

  claim result.size == attempts.size
  claim every k, one in result {
    is_written(
      one.segment,
      chunk_of(log, first + k, segment_size),
      alphabet.reasons,
      chunk_of(lines, first + k, lines_per_segment),
    )
  }

  pieces.map_chunks(edit lines, lines_per_segment, first, attempts.size, (k, edit own) => {
    finish_segment(attempts[k], log, first + k, alphabet, edit own)
  })
}

fn attempt_segment(log: [Reason], index: Int, alphabet: Alphabet, edit own: [Line]) -> Attempt {
  require has_lines(log.size, index, own.size)
  claim is_attempt(result, chunk_of(log, index, segment_size), alphabet, own)

  (calls, upcoming) = calls_of_segment(log, index)
  var ids = List<Id>.filled(own.size * line_size, 0)
  unknown = alphabet.translate(calls, edit ids[..calls.size])
  if not unknown.is_empty() { return :unknown(unknown) }

  :written(segments.write(ids, calls.size, alphabet.reasons.size, upcoming, edit own))
}

// Writes a segment that met new reasons, now that they've been added.
fn finish_segment(
  attempt: Attempt,
  log: [Reason],
  index: Int,
  alphabet: Alphabet,
  edit own: [Line],
) -> Written {
  spec is_ready = can_finish(attempt, chunk_of(log, index, segment_size), alphabet, old own)

  require has_lines(log.size, index, own.size)
  proved require attempt is :written(_)
    or every reason in chunk_of(log, index, segment_size) { alphabet.knows(reason) }
  claim if is_ready {
    is_written(result.segment, chunk_of(log, index, segment_size), alphabet.reasons, own)
  }

  if attempt is :written(written) { return written }

  (calls, upcoming) = calls_of_segment(log, index)
  var ids = List<Id>.filled(own.size * line_size, 0)
  _ = alphabet.translate(calls, edit ids[..calls.size])
  segments.write(ids, calls.size, alphabet.reasons.size, upcoming, edit own)
}

// Whether a log has the segment with this number, and it takes so many lines.
inline fn has_lines(calls: Count, index: Int, line_count: Size) -> Bool {
  0 <= index < (calls + segment_size - 1) / segment_size
    and line_count == (min(calls - index * segment_size, segment_size) + line_size - 1) / line_size
}

// Returns a segment's calls, and all that follow them.
inline fn calls_of_segment(log: [Reason], index: Size) -> ([Reason], [Reason]) {
  require index * segment_size < log.size
  claim result.0 == chunk_of(log, index, segment_size)
  claim result.0.size == min(log.size - index * segment_size, segment_size)

  end = min((index + 1) * segment_size, log.size)
  (log[index * segment_size..end], log[end..])
}

spec fn End.has_ranks(self, offset: Int) -> Bool {
  opaque

  @place.is_at(@own.model.calls.digits, offset)
}

spec fn has_calls(segment: Segment, ids: [Id], reason_count: Int) -> Bool {
  segment.model.calls.ids == ids and segment.model.calls.reason_count <= reason_count
}

spec fn is_stored(segment: Segment, lines: [Line], rare_rows: [u8], peaks: Peaks) -> Bool {
  segment.model.lines == lines
    and appears_at(rare_rows, segment.model.row, segment.rare_at)
    and segment.model.peaks == peaks
}

spec fn is_written(segment: Segment, calls: [Reason], reasons: [Reason], lines: [Line]) -> Bool {
  opaque

  are_ids_of(segment.model.calls.ids, calls, reasons)
    and segment.model.calls.reason_count <= reasons.size
    and segment.model.lines == lines
}

spec fn are_written(written: [Segment], log: [Reason], reasons: [Reason], lines: [Line]) -> Bool {
  every index, segment in written {
    is_written(
      segment,
      chunk_of(log, index, segment_size),
      reasons,
      chunk_of(lines, index, lines_per_segment),
    )
  }
}

spec fn is_attempt(attempt: Attempt, calls: [Reason], alphabet: Alphabet, lines: [Line]) -> Bool {
  opaque

  match attempt {
    :written(written) => is_written(written.segment, calls, alphabet.reasons, lines)
    :unknown(reasons) => every reason in calls { alphabet.knows(reason) or reasons.has(reason) }
  }
}

spec fn is_learned(attempt: Attempt, alphabet: Alphabet) -> Bool {
  if attempt is :unknown(reasons) {
    every reason in reasons { alphabet.knows(reason) }
  } else {
    true
  }
}

spec fn can_finish(attempt: Attempt, calls: [Reason], alphabet: Alphabet, lines: [Line]) -> Bool {
  match attempt {
    :written(written) => is_written(written.segment, calls, alphabet.reasons, lines)
    :unknown(_) => every reason in calls { alphabet.knows(reason) }
  }
}

// Whether these segments are the earlier ones, and then those that were written.
spec fn follow(all: [Segment], earlier: [Segment], written: [Written]) -> Bool {
  all.size == earlier.size + written.size
    and earlier.is_prefix_of(all)
    and every k, one in written { all[earlier.size + k].model == one.segment.model }
}

spec fn joined_ids(written: [Segment], calls: Int) -> [Id] {
  range_list(0, calls).map(position => id_at(written, position))
}

spec fn id_at(written: [Segment], position: Int) -> Id {
  segment = written.get(position / segment_size) else return 0
  segment.model.calls.ids.get(position % segment_size) else 0
}

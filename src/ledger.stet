// Running counts of the candidates, all through the log. A count over a long period is the
// difference between two of them, and what the compressed log has between those and the period's
// ends.
//
// A reason has a column only where it's a candidate, and then leaves it to another. So a column's
// totals mean nothing alone, and can only be subtracted while one reason holds it.

part ledger_writing, proofs/ledger, proofs/ledger_writing

import parallel
import cpu/simd512
import ./alphabet { Id }
import ./bits { field }
import ./bytes_per
import ./counters { EachId }
import ./counting
import ./footprint
import ./limits { Count, Rank }
import ./lines { Digit }
import ./plan { Column, Lease, Plan, StretchBits }
import ./segments { digit_in, rare_digit, segment_bits, segment_size }
import ./sequence { End, Sequence, Span }
import ./tables { Shape, Table }

pub type StepBits = Int where 0 <= it <= segment_bits

// The log is cut into stretches of whole segments. Row n of `totals` is for the calls before
// stretch n, and is small enough to stay cached. `holders` has who holds each column in each.
//
// If a stretch is one segment, there may be `steps` too, to shorten the count of a rare reason.
pub type Ledger {
  pub readonly stretch_bits: StretchBits,
  pub readonly holders: ProofOnly<List<List<Id>>>,
  totals: Table,
  steps: Steps,
}

// Segment n's rows are at byte `starts[n]`. Its row k is for its first `k << bits` rare calls.
// There are no starts if there are no steps.
type Steps { bits: StepBits, shape: Shape, starts: List<Size>, rows: List<u8> }

// What the ledger and an end's line say about a reason there: the rank of its digit, and the least
// and the most that its running count can be.
type Reading { rank: Rank, least: Running, most: Running }
type Running = Int where 0 <= it <= 1 << 57

// Whether this is the ledger of a log.
pub spec fn Ledger.is_for(self, log: Sequence) -> Bool {
  opaque

  covers(@holders, @stretch_bits, log)
    and are_totals(@totals, log, @holders, @stretch_bits)
    and (not @has_steps() or (@stretch_bits == segment_bits and @steps.are_for(log, @holders)))
}

// Whether a column counts a reason all through the calls `from..to`.
pub spec fn Ledger.follows(self, id: Id, column: Column, from: Int, to: Int) -> Bool {
  Lease { id, column, from, to }.is_met(@holders, @stretch_bits)
}

pub spec fn Ledger.is_held_over(self, first: Int, end: Int, column: Column, id: Id) -> Bool {
  every stretch in first..end { @is_held(stretch, column, id) }
}

pub spec fn Ledger.can_count(self, log: Sequence, span: Span, id: Id, column: Column) -> Bool {
  @is_for(log) and @has_steps() and log.has_span(span) and @follows(id, column, span.from, span.to)
}

pub inline fn Ledger.has_steps(self) -> Bool { not @steps.starts.is_empty() }

// Returns how many calls a reason has in the stretches `first..end`.
pub inline fn Ledger.between(
  self,
  _log: Sequence,
  _id: Id,
  column: Column,
  first: Size,
  end: Size,
) -> Int {
  proved require @is_for(_log) and first <= end and @is_held_over(first, end, column, _id)
  claim -(1 << 56) <= result <= 1 << 56
  claim result == _log.calls_for(_id, first << @stretch_bits, end << @stretch_bits)

  proof if first < end { totals_follow(self, _log, _id, column, first, end) }
  if first == end { 0 } else { @totals.at(end, column) - @totals.at(first, column) }
}

// Returns at least a reason's count in a span.
pub inline fn Ledger.at_most(self, _log: Sequence, span: Span, _id: Id, column: Column) -> Int {
  proved require @can_count(_log, span, _id, column)
  claim result >= _log.calls_for(_id, span.from, span.to)

  proof follows_span(self, _log, span, _id, column)
  @totals.at(span.end.segment + 1, column) - @totals.at(span.start.segment, column)
}

// Returns the count in a span of a reason that's common at both ends, where it has these digits.
pub inline fn Ledger.count_common(
  self,
  _log: Sequence,
  span: Span,
  _id: Id,
  column: Column,
  digits: (Digit, Digit),
) -> Int {
  proved require @can_count(_log, span, _id, column)
    and digits.0 != rare_digit
    and digits.1 != rare_digit
  proved require digits.0 == digit_in(span.start.own.common, _id)
    and digits.1 == digit_in(span.end.own.common, _id)
  claim result == _log.calls_for(_id, span.from, span.to)

  proof {
    follows_span(self, _log, span, _id, column)
    sequence.counts_at_end(_log, span.start, span.from, _id)
    sequence.counts_at_end(_log, span.end, span.to, _id)
  }

  @totals.at(span.end.segment, column)
    + span.end.rank(digits.1)
    - @totals.at(span.start.segment, column)
    - span.start.rank(digits.0)
}

// Returns a reason's count in a span, or 0 if it's plain that it isn't above the cutoff.
pub inline fn Ledger.count_above(
  self,
  log: Sequence,
  span: Span,
  id: Id,
  column: Column,
  cutoff: Size,
) -> Int {
  spec calls = log.calls_for(id, span.from, span.to)

  proved require @can_count(log, span, id, column)
  claim result == calls or (result == 0 and calls <= cutoff)

  proof follows_span(self, log, span, id, column)
  (start, end) = (
    @reading(log, span.start, proof_only(span.from), id, column),
    @reading(log, span.end, proof_only(span.to), id, column),
  )
  if end.most - start.least <= cutoff { return 0 }

  @settle(log, span.end, proof_only(span.to), id, proof_only(column), end)
    - @settle(log, span.start, proof_only(span.from), id, proof_only(column), start)
}

// Starts to fetch the totals of the first columns, which the most common reasons have.
pub inline fn Ledger.prefetch_totals(self, stretch: Size) { @totals.prefetch(stretch, 0) }

// Starts to fetch the steps that `count_above` reads at an end where a column's reason is rare. The
// rare calls that it may read are the same for every reason, and are fetched for the first.
pub inline fn Ledger.prefetch_rare(self, log: Sequence, end: End, column: Column, is_first: Bool) {
  proved require end.segment < log.segments.size and end.own == log.segments[end.segment]
  proved require @is_for(log) and @has_steps()

  rare_calls = end.rank(rare_digit)
  at = @steps.row_at(end.segment, rare_calls >> @steps.bits)
  @steps.shape.prefetch(@steps.rows, at, column)
  @steps.shape.prefetch(@steps.rows, at +% @steps.shape.row_size, column)
  if is_first {
    step = @steps.nearest(rare_calls, end.rare_calls())
    log.rare_row(end).prefetch(min(step, rare_calls), max(step, rare_calls))
  }
}

pub fn Ledger.size_in_bytes(self) -> Int {
  @totals.size_in_bytes()
    + footprint.of_pushed_list(@steps.starts.size, bytes_per.int)
    + footprint.of_list(@steps.rows.size, bytes_per.byte)
}

spec fn Ledger.has_cell(self, stretch: Int, column: Column) -> Bool {
  0 <= stretch < @totals.cells.size and column < @totals.cells[stretch].size
}

spec fn Ledger.total(self, stretch: Int, column: Column) -> Int { @totals.cell(stretch, column) }

inline fn Ledger.reading(
  self,
  log: Sequence,
  end: End,
  position: ProofOnly<Int>,
  id: Id,
  column: Column,
) -> Reading {
  proved require @is_for(log)
    and @has_steps()
    and log.has_end(end, position)
    and @is_held(end.segment, column, id)
  claim @is_reading(result, log, end, position, id, column)
  claim result.least <= @running(log, end, position, id, column) <= result.most

  digit = end.digit_of(id)
  rank = end.rank(digit)
  proof {
    sequence.counts_at_end(log, end, position, id)
    has_cells(self, log, end.segment, column, id)
  }

  total = @totals.at(end.segment, column)
  if digit != rare_digit {
    return Reading { rank, least: total + rank, most: total + rank }
  }

  (earlier, later) = (rank >> @steps.bits, (rank + (1 << @steps.bits) - 1) >> @steps.bits)
  proof {
    has_step(self, log, end.segment, earlier, column, id)
    has_step(self, log, end.segment, later, column, id)
    counting.counts_grow(end.own.model.rare, id, earlier << @steps.bits, rank)
    counting.counts_grow(
      end.own.model.rare,
      id,
      rank,
      min(later << @steps.bits, end.own.rare_calls),
    )
  }

  Reading {
    rank,
    least: total + @steps.at(end.segment, earlier, column),
    most: total + @steps.at(end.segment, later, column),
  }
}

// Returns the running count that a reading has the bounds of, by counting from the nearer step.
inline fn Ledger.settle(
  self,
  log: Sequence,
  end: End,
  position: ProofOnly<Int>,
  id: Id,
  column: ProofOnly<Column>,
  reading: Reading,
) -> Int {
  claim -(1 << 58) <= result <= 1 << 58
  proved require log.has_end(end, position) and @is_reading(reading, log, end, position, id, column)
  proved require reading.least <= @running(log, end, position, id, column) <= reading.most
  claim result == @running(log, end, position, id, column)

  if reading.least == reading.most { return reading.least }

  proof sequence.counts_at_end(log, end, position, id)
  step = @steps.nearest(reading.rank, end.rare_calls())
  count = log.rare_row(end).count(id, min(step, reading.rank), max(step, reading.rank))
  if step < reading.rank { reading.least + count } else { reading.most - count }
}

inline fn Steps.row_at(self, segment: Size, step: Int) -> Int {
  require 0 <= step <= 1 << 18

  @starts[segment] + step * @shape.row_size
}

inline fn Steps.at(self, segment: Size, step: Int, column: Column) -> Size {
  require 0 <= step <= 1 << 18
  proved require @has_number(segment, step, column)
  claim result == @number(segment, step, column)

  @shape.number_in(@rows, @row_at(segment, step), column)
}

// Returns the step that's nearest to so many of a segment's rare calls, or the last of them.
inline fn Steps.nearest(self, rare_calls: Rank, all: Rank) -> Rank {
  claim result == min(step_below(rare_calls, @bits), all)
    or result == min(step_above(rare_calls, @bits), all)

  rounded = rare_calls + ((1 << @bits) >> 1)
  min(rounded - (rounded & ((1 << @bits) - 1)), all)
}

spec fn step_below(rare_calls: Int, bits: StepBits) -> Int { (rare_calls >> bits) << bits }

spec fn step_above(rare_calls: Int, bits: StepBits) -> Int {
  ((rare_calls + (1 << bits) - 1) >> bits) << bits
}

spec fn Steps.has_number(self, segment: Int, step: Int, column: Column) -> Bool {
  0 <= segment < @starts.size
    and @starts[segment] + (step + 1) * @shape.row_size <= @rows.size
    and column < @shape.columns
}

spec fn Steps.number(self, segment: Int, step: Int, column: Column) -> Int {
  field(
    @rows,
    8 * ((@starts.get(segment) else 0) + step * @shape.row_size) + column * @shape.width,
    @shape.width,
  )
}

spec fn Ledger.is_held(self, stretch: Int, column: Column, id: Id) -> Bool {
  0 <= stretch < @holders.size and @holders[stretch].get(column) == id
}

// A column's running count at an end.
spec fn Ledger.running(
  self,
  log: Sequence,
  end: End,
  position: Int,
  id: Id,
  column: Column,
) -> Int {
  @total(end.segment, column) + log.calls_for(id, end.segment * segment_size, position)
}

// A reading is exact, or else it has the steps on both sides of a rare reason's rank.
spec fn Ledger.is_reading(
  self,
  reading: Reading,
  log: Sequence,
  end: End,
  _position: Int,
  id: Id,
  column: Column,
) -> Bool {
  total = @total(end.segment, column)
  reading.least == reading.most
    or (digit_in(end.own.common, id) == rare_digit
      and reading.rank == end.running(rare_digit)
      and reading.least
        == total + log.among_rare(id, end.segment, step_below(reading.rank, @steps.bits))
      and reading.most
        == total + log.among_rare(
          id,
          end.segment,
          min(step_above(reading.rank, @steps.bits), end.own.rare_calls),
        ))
}

// Whether there are just enough stretches for a log.
pub spec fn covers(holders: [List<Id>], stretch_bits: StretchBits, log: Sequence) -> Bool {
  (holders.size - 1) << stretch_bits < log.calls <= holders.size << stretch_bits
}

spec fn are_totals(
  totals: Table,
  log: Sequence,
  holders: [List<Id>],
  stretch_bits: StretchBits,
) -> Bool {
  totals.cells.size == holders.size + 1
    and (every row in totals.cells { row.size == totals.shape.columns })
    and every stretch, ids in holders {
      ids.size <= totals.shape.columns and every column, id in ids {
        totals.cell(stretch + 1, column) - totals.cell(stretch, column)
          == calls_in_stretch(log, id, stretch, stretch_bits)
      }
    }
}

spec fn calls_in_stretch(log: Sequence, id: Id, stretch: Int, stretch_bits: StretchBits) -> Int {
  log.calls_for(id, stretch << stretch_bits, (stretch + 1) << stretch_bits)
}

spec fn Steps.are_for(self, log: Sequence, holders: [List<Id>]) -> Bool {
  @starts.size == holders.size + 1 and every segment, ids in holders {
    has_steps(@rows, @starts[segment], @shape, @bits, log, segment, ids)
  }
}

// Whether a segment's steps start at the byte `at`.
spec fn has_steps(
  rows: [u8],
  at: Int,
  shape: Shape,
  bits: StepBits,
  log: Sequence,
  segment: Int,
  ids: [Id],
) -> Bool {
  opaque

  0 <= segment < log.segments.size
    and every step in 0..step_count(log.segments[segment].rare_calls, bits) {
      shape.has_row(rows, at + step * shape.row_size, step_row(log, segment, step, bits, ids))
    }
}

// The first step is at no calls, and the last is at all of them.
inline fn step_count(rare_calls: u16, bits: StepBits) -> Int {
  ((Int(rare_calls) + (1 << bits) - 1) >> bits) + 1
}

spec fn step_row(log: Sequence, segment: Int, step: Int, bits: StepBits, ids: [Id]) -> [Int] {
  require 0 <= segment < log.segments.size

  ids.map(id => log.among_rare(id, segment, min(step << bits, log.segments[segment].rare_calls)))
}

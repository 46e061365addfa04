// The lemmas for ledger.stet.

part of ledger

// A column that follows some calls is held in each stretch that has any of them.
pub proof fn follows_stretches(
  ledger: Ledger,
  log: Sequence,
  id: Id,
  column: Column,
  from: Int,
  to: Int,
) {
  spec bits = ledger.stretch_bits

  require ledger.is_for(log), ledger.follows(id, column, from, to), 0 <= from < to <= log.calls

  claim ledger.is_held_over(from >> bits, ((to - 1) >> bits) + 1, column, id)
}

// While a reason holds a column, the difference between two totals is its count.
proof fn totals_follow(
  ledger: Ledger,
  log: Sequence,
  id: Id,
  column: Column,
  first: Int,
  end: Int,
) {
  spec bits = ledger.stretch_bits

  require ledger.is_for(log), ledger.is_held_over(first, end, column, id), first < end

  claim ledger.has_cell(first, column) and ledger.has_cell(end, column)
  claim ledger.total(end, column) - ledger.total(first, column)
    == log.calls_for(id, first << bits, end << bits)

  decreases end - first

  prove are_totals(ledger.totals, log, ledger.holders, bits) and ledger.is_held(end - 1, column, id)
  if first < end - 1 { totals_follow(ledger, log, id, column, first, end - 1) }
}

// With steps, the stretches are the segments that a span's ends are in.
proof fn follows_span(ledger: Ledger, log: Sequence, span: Span, id: Id, column: Column) {
  spec (first, last) = (span.start.segment, span.end.segment)

  require ledger.can_count(log, span, id, column)

  claim ledger.is_held(first, column, id) and ledger.is_held(last, column, id)
  claim ledger.has_cell(first, column)
    and ledger.has_cell(last, column)
    and ledger.has_cell(last + 1, column)
  claim ledger.total(last, column) - ledger.total(first, column)
    == log.calls_for(id, first * segment_size, last * segment_size)
  claim ledger.total(last + 1, column) - ledger.total(first, column)
    >= log.calls_for(id, span.from, span.to)

  prove ledger.stretch_bits == segment_bits and covers(ledger.holders, segment_bits, log)
  totals_follow(ledger, log, id, column, first, last + 1)
  if first < last { totals_follow(ledger, log, id, column, first, last) }
  counting.counts_grow(log.ids, id, first * segment_size, span.from)
  counting.counts_grow(log.ids, id, span.to, (last + 1) * segment_size)
}

proof fn has_cells(ledger: Ledger, log: Sequence, stretch: Int, column: Column, id: Id) {
  require ledger.is_for(log), ledger.is_held(stretch, column, id)
  claim ledger.has_cell(stretch, column)
}

proof fn has_step(ledger: Ledger, log: Sequence, segment: Int, step: Int, column: Column, id: Id) {
  spec steps = ledger.steps

  require ledger.is_for(log),
    ledger.has_steps(),
    ledger.is_held(segment, column, id),
    segment < log.segments.size
  require 0 <= step < step_count(log.segments[segment].rare_calls, steps.bits)

  claim steps.has_number(segment, step, column)
  claim steps.number(segment, step, column)
    == log.among_rare(id, segment, min(step << steps.bits, log.segments[segment].rare_calls))

  row = step_row(log, segment, step, steps.bits, ledger.holders[segment])
  prove steps.shape.has_row(steps.rows, steps.starts[segment] + step * steps.shape.row_size, row)
}

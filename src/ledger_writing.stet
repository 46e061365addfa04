// Fills in the ledger, on all cores.

part of ledger

// The stretches are counted in this many batches, each of which needs a count for every reason.
const batches = 32

pub fn Ledger.new(log: Sequence, plan: Plan, step_bits: StepBits?) -> Ledger {
  require step_bits is none or plan.stretch_bits == segment_bits
  proved require covers(plan.stretches, plan.stretch_bits, log)
  claim result.is_for(log)
    and result.holders == plan.stretches
    and result.stretch_bits == plan.stretch_bits
  claim result.has_steps() == (step_bits is not none)

  (steps, counted) = if step_bits is some(bits) {
    count_in_steps(log, plan, bits)
  } else {
    (Steps { bits: 0, shape: Shape.new(0, 0), starts: [], rows: [] }, count_whole(log, plan))
  }

  totals = running_totals(log, plan, counted)
  Ledger { stretch_bits: plan.stretch_bits, holders: proof_only(plan.stretches), totals, steps }
}

// Returns the first stretch of each batch, and then the number of stretches.
fn batch_edges(stretches: Size) -> List<Size> {
  claim are_edges(result, stretches)

  List.filled_by(batches + 1, batch => Size(batch * stretches / batches))
}

// Returns each column's count in each stretch.
fn count_whole(log: Sequence, plan: Plan) -> List<List<Int>> {
  proved require covers(plan.stretches, plan.stretch_bits, log)
  claim are_counts(result, log, plan, 0, plan.stretches.size)

  edges = batch_edges(plan.stretches.size)
  by_batch =
    parallel.filled_by(batches, batch => count_stretches(log, plan, edges[batch], edges[batch + 1]))
  joined(by_batch, log, plan, edges)
}

// Does what `count_whole` does, and writes the steps on the way.
fn count_in_steps(log: Sequence, plan: Plan, bits: StepBits) -> (Steps, List<List<Int>>) {
  proved require plan.stretch_bits == segment_bits and covers(plan.stretches, segment_bits, log)
  claim result.0.are_for(log, plan.stretches)
    and are_counts(result.1, log, plan, 0, plan.stretches.size)

  layout = Layout.new(log, plan, bits)
  edges = batch_edges(log.segments.size)
  var rows = List<u8>.filled(layout.starts[log.segments.size], 0)
  by_batch = count_batches(log, plan, layout, edges, edit rows)
  prove every segment, ids in plan.stretches {
    has_steps(rows, layout.starts[segment], layout.shape, bits, log, segment, ids)
  } by {
    batch = batch_of(edges, log.segments.size, segment, batches)
    (from, to) = (layout.starts[edges[batch]], layout.starts[edges[batch + 1]])
    prove has_batch(rows, log, plan, layout, edges[batch], edges[batch + 1])
    copy_keeps_steps(
      rows[from..to],
      rows,
      from,
      layout.starts[segment] - from,
      layout.shape,
      bits,
      log,
      segment,
      ids,
    )
  }

  (
    Steps { bits, shape: layout.shape, starts: layout.starts, rows },
    joined(by_batch, log, plan, edges),
  )
}

// Where the steps are to go.
type Layout { bits: StepBits, shape: Shape, starts: List<Int> }

fn Layout.new(log: Sequence, plan: Plan, bits: StepBits) -> Layout {
  claim result.bits == bits and result.is_for(log, plan)

  var most_rare: Size = 0
  for segment in 0..log.segments.size {
    invariant every done in 0..segment { has_rare_limit(log, done, most_rare) }

    most_rare = max(most_rare, log.rare_limit_in(segment))
  }

  shape = Shape.new(plan.columns(), most_rare)
  var starts: List<Int> = [0]
  for segment, own in log.segments {
    invariant starts.size == segment + 1 and starts[0] == 0 and is_ascending(starts)
    invariant every done in 0..segment {
      starts[done + 1]
        == starts[done] + step_count(log.segments[done].rare_calls, bits) * shape.row_size
    }

    starts.push(starts[segment] + step_count(own.rare_calls, bits) * shape.row_size)
  }

  Layout { bits, shape, starts }
}

fn count_batches(
  log: Sequence,
  plan: Plan,
  layout: Layout,
  edges: [Size],
  edit rows: [u8],
) -> List<List<List<Int>>> {
  proved require plan.stretch_bits == segment_bits and plan.stretches.size == log.segments.size
  proved require layout.is_for(log, plan) and are_edges(edges, log.segments.size)
  claim result.size == batches
  claim every batch in 0..batches {
    are_counts(result[batch], log, plan, edges[batch], edges[batch + 1])
  }

  claim every batch in 0..batches {
    has_batch(rows, log, plan, layout, edges[batch], edges[batch + 1])
  }

  bounds = edges.map(segment => layout.starts[segment])
  by_batch = parallel.map_parts(edit rows, bounds, (batch, edit own) => {
    count_segments(log, plan, layout, edges[batch], edges[batch + 1], edit own)
  })

  prove every batch in 0..batches {
    has_segments(
      rows[bounds[batch]..bounds[batch + 1]],
      log,
      plan,
      layout,
      edges[batch],
      edges[batch + 1],
    )
  }

  by_batch
}

// Returns each column's count in each of the stretches `first..end`.
simd fn count_stretches(log: Sequence, plan: Plan, first: Size, end: Size) -> List<List<Int>> {
  require first <= end <= plan.stretches.size
  claim are_counts(result, log, plan, first, end)

  simd512.enable()
  if first == end { return [] }

  // `seen` is never cleared, since only its changes are read.
  var seen = EachId { counts: List.filled(log.reasons.size, 0) }, counted = List<List<Int>>()
  for stretch in first..end {
    invariant seen.counts.size == log.reasons.size
      and are_counts(counted, log, plan, first, stretch)

    ids = plan.stretches[stretch]
    before = counts_of(seen, ids)
    to = min((stretch + 1) << plan.stretch_bits, log.calls)
    log.add_to(edit seen, stretch << plan.stretch_bits, to)
    gains = gains_of(seen, ids, before)
    prove are_stretch_counts(gains, log, ids, stretch, plan.stretch_bits) by {
      sequence.stops_at_end(log, (stretch + 1) << plan.stretch_bits)
    }

    counted.push(gains)
  }

  counted
}

// Does what `count_stretches` does where each is a segment, and writes their steps.
simd fn count_segments(
  log: Sequence,
  plan: Plan,
  layout: Layout,
  first: Size,
  end: Size,
  edit rows: [u8],
) -> List<List<Int>> {
  require first <= end <= log.segments.size
  proved require plan.stretch_bits == segment_bits
    and plan.stretches.size == log.segments.size
    and layout.is_for(log, plan)
  claim are_counts(result, log, plan, first, end)
    and has_segments(rows, log, plan, layout, first, end)

  simd512.enable()
  if first == end { return [] }

  var seen = EachId { counts: List.filled(log.reasons.size, 0) }, counted = List<List<Int>>()
  for segment in first..end {
    spec done = layout.starts[segment] - layout.starts[first]

    invariant seen.counts.size == log.reasons.size
      and are_counts(counted, log, plan, first, segment)
    invariant 0 <= done <= rows.size
      and has_segments(rows[..done], log, plan, layout, first, segment)

    spec before = rows[..done]
    (from, to) = (
      layout.starts[segment] - layout.starts[first],
      layout.starts[segment + 1] - layout.starts[first],
    )
    counted.push(
      count_segment(
        log,
        segment,
        plan.stretches[segment],
        layout.shape,
        layout.bits,
        edit seen,
        edit rows[from..to],
      )
    )
    proof one_more_segment(before, rows[from..to], rows[..to], log, plan, layout, first, segment)
  }

  proof copy_keeps_segments(
    rows[..layout.starts[end] - layout.starts[first]],
    rows,
    log,
    plan,
    layout,
    first,
    end,
  )
  counted
}

inline fn count_segment(
  log: Sequence,
  segment: Size,
  ids: [Id],
  shape: Shape,
  bits: StepBits,
  edit seen: EachId,
  edit rows: [u8],
) -> List<Int> {
  require segment < log.segments.size
  proved require seen.counts.size == log.reasons.size and ids.size <= shape.columns
  proved require has_rare_limit(log, segment, (1 << shape.width) - 1)
  claim seen.counts.size == log.reasons.size
    and are_stretch_counts(result, log, ids, segment, segment_bits)
  claim has_steps(rows, 0, shape, bits, log, segment, ids)

  (from, to) = (segment * segment_size, min((segment + 1) * segment_size, log.calls))
  before = counts_of(seen, ids)
  write_steps(log, segment, ids, before, shape, bits, edit seen, edit rows)
  log.add_common_to(edit seen, from, to)
  prove every id: Id {
    seen.count_for(id) - (old seen).count_for(id) == log.calls_for(id, from, to)
  } by {
    sequence.counts_whole_row(log, segment, id)
  }

  proof sequence.stops_at_end(log, (segment + 1) * segment_size)
  gains_of(seen, ids, before)
}

// Counts a segment's rare calls, and writes a row after each step of them.
inline fn write_steps(
  log: Sequence,
  segment: Size,
  ids: [Id],
  before: [Int],
  shape: Shape,
  bits: StepBits,
  edit seen: EachId,
  edit rows: [u8],
) {
  require segment < log.segments.size
  proved require seen.counts.size == log.reasons.size
    and ids.size <= shape.columns
    and before == ids.map(id => seen.count_for(id))
  proved require has_rare_limit(log, segment, (1 << shape.width) - 1)
  claim seen.counts.size == log.reasons.size and has_steps(rows, 0, shape, bits, log, segment, ids)
  claim every id: Id {
    seen.count_for(id) - (old seen).count_for(id)
      == log.among_rare(id, segment, log.segments[segment].rare_calls)
  }

  rare_calls = log.segments[segment].rare_calls
  row = log.rare_row(log.start_at(segment * segment_size))
  proof sequence.has_row(log, segment)
  var done: Size = 0
  for step in 0..step_count(rare_calls, bits) {
    invariant seen.counts.size == log.reasons.size
      and done == max(min((step - 1) << bits, rare_calls), 0)
    invariant every id: Id {
      seen.count_for(id) - (old seen).count_for(id) == log.among_rare(id, segment, done)
    }

    invariant step * shape.row_size <= rows.size
    invariant has_first_steps(rows[..step * shape.row_size], shape, bits, log, segment, ids, step)

    next = min(step << bits, Int(rare_calls))
    prove done <= next by { cases bits }
    row.add_to(edit seen, done, next)
    prove every id: Id {
      seen.count_for(id) - (old seen).count_for(id) == log.among_rare(id, segment, next)
    } by {
      counting.counts_slice(row.ids, id, done, next)
    }

    gains = gains_of(seen, ids, before)
    prove gains == step_row(log, segment, step, bits, ids)
    prove every column in 0..ids.size { gains[column] < 1 << shape.width } by {
      counting.counts_grow(row.ids, ids[column], next, rare_calls)
    }

    at = step * shape.row_size
    spec earlier = rows[..at]
    shape.write_row(edit rows[at..at + shape.row_size], 0, gains)
    proof one_more_step(
      earlier,
      rows[at..at + shape.row_size],
      rows[..at + shape.row_size],
      shape,
      bits,
      log,
      segment,
      ids,
      step,
    )
    done = next
  }

  prove done == rare_calls by { steps_around(bits, rare_calls, rare_calls) }
  spec written = rows[..step_count(rare_calls, bits) * shape.row_size]
  prove has_steps(written, 0, shape, bits, log, segment, ids)
  proof copy_keeps_steps(written, rows, 0, 0, shape, bits, log, segment, ids)
}

inline fn counts_of(seen: EachId, ids: [Id]) -> List<Int> {
  claim result == ids.map(id => seen.count_for(id))

  ids.map(id => seen.counts[id])
}

inline fn gains_of(seen: EachId, ids: [Id], before: [Int]) -> List<Int> {
  require before.size == ids.size
  claim result.size == ids.size
    and every column, id in ids { result[column] == seen.count_for(id) - before[column] }

  List.filled_by(ids.size, column => seen.counts[ids[column]] - before[column])
}

fn joined(
  take by_batch: List<List<List<Int>>>,
  _log: Sequence,
  _plan: Plan,
  _edges: [Size],
) -> List<List<Int>> {
  proved require by_batch.size == batches and are_edges(_edges, _plan.stretches.size)
  proved require every batch in 0..batches {
    are_counts(by_batch[batch], _log, _plan, _edges[batch], _edges[batch + 1])
  }

  claim are_counts(result, _log, _plan, 0, _plan.stretches.size)

  var counted = List<List<Int>>()
  for batch, counts in take by_batch {
    invariant are_counts(counted, _log, _plan, 0, _edges[batch])

    prove are_counts(counts, _log, _plan, _edges[batch], _edges[batch + 1])
    counted.append(counts)
  }

  counted
}

fn running_totals(log: Sequence, plan: Plan, counted: [List<Int>]) -> Table {
  proved require are_counts(counted, log, plan, 0, plan.stretches.size)
  claim are_totals(result, log, plan.stretches, plan.stretch_bits)

  var table = Table.new(Shape.new(plan.columns(), log.calls), counted.size + 1)
  var totals = List.filled(plan.columns(), 0)
  table.push(totals)
  for stretch, counts in counted {
    invariant table.shape.columns == plan.columns() and log.calls < 1 << table.shape.width
    invariant are_totals(table, log, plan.stretches[..stretch], plan.stretch_bits)
      and table.cells[stretch] == totals
    invariant every total in totals { total <= min(stretch << plan.stretch_bits, log.calls) }

    spec (earlier, before) = (table, totals)
    prove are_stretch_counts(counts, log, plan.stretches[stretch], stretch, plan.stretch_bits)
    add_counts(edit totals, counts)
    prove every column in 0..totals.size {
      totals[column] <= min((stretch + 1) << plan.stretch_bits, log.calls)
    } by {
      stretch_is_bounded(
        log,
        plan.stretches[stretch].get(column) else 0,
        stretch,
        plan.stretch_bits,
      )
    }

    table.push(totals)
    proof one_more_total(
      earlier, table, totals, counts, log, plan.stretches, plan.stretch_bits, stretch,
    )
  }

  table
}

inline fn add_counts(edit totals: [Int], counts: [Int]) {
  require counts.size <= totals.size
  claim every column in 0..totals.size {
    totals[column] == (old totals)[column] + (counts.get(column) else 0)
  }

  for done, count in counts {
    invariant every column in 0..totals.size {
      totals[column] == (old totals)[column] + (if column < done { counts[column] } else { 0 })
    }

    totals[done] += count
  }
}

spec fn is_ascending(numbers: [Int]) -> Bool {
  every later in 0..numbers.size {
    every earlier in 0..=later { numbers[earlier] <= numbers[later] }
  }
}

spec fn are_edges(edges: [Size], stretches: Int) -> Bool {
  edges.size == batches + 1
    and edges[0] == 0
    and edges[batches] == stretches
    and every batch in 0..batches { edges[batch] <= edges[batch + 1] <= stretches }
}

// The batch that a stretch is in, if that's before batch `end`.
spec fn batch_of(edges: [Size], stretches: Int, stretch: Int, end: Int) -> Int {
  require are_edges(edges, stretches), 0 <= end <= batches, 0 <= stretch < edges[end]
  claim 0 <= result < end and edges[result] <= stretch < edges[result + 1]

  if edges[end - 1] <= stretch { end - 1 } else { batch_of(edges, stretches, stretch, end - 1) }
}

spec fn are_counts(counted: [List<Int>], log: Sequence, plan: Plan, first: Int, end: Int) -> Bool {
  0 <= first <= end <= plan.stretches.size
    and counted.size == end - first
    and every k, counts in counted {
      are_stretch_counts(counts, log, plan.stretches[first + k], first + k, plan.stretch_bits)
    }
}

spec fn are_stretch_counts(
  counts: [Int],
  log: Sequence,
  ids: [Id],
  stretch: Int,
  stretch_bits: StretchBits,
) -> Bool {
  opaque

  counts.size == ids.size and every column, id in ids {
    counts[column] == calls_in_stretch(log, id, stretch, stretch_bits)
  }
}

spec fn has_rare_limit(log: Sequence, segment: Int, limit: Int) -> Bool {
  0 <= segment < log.segments.size and every id: Id {
    log.among_rare(id, segment, log.segments[segment].rare_calls) <= limit
  }
}

spec fn Layout.is_for(self, log: Sequence, plan: Plan) -> Bool {
  @shape.columns == plan.columns()
    and @starts.size == log.segments.size + 1
    and @starts[0] == 0
    and is_ascending(@starts)
    and every segment in 0..log.segments.size {
      has_rare_limit(log, segment, (1 << @shape.width) - 1)
    }
}

spec fn has_first_steps(
  rows: [u8],
  shape: Shape,
  bits: StepBits,
  log: Sequence,
  segment: Int,
  ids: [Id],
  count: Int,
) -> Bool {
  0 <= segment < log.segments.size and every step in 0..count {
    shape.has_row(rows, step * shape.row_size, step_row(log, segment, step, bits, ids))
  }
}

// Whether these are the steps of the segments `first..end`.
spec fn has_segments(
  rows: [u8],
  log: Sequence,
  plan: Plan,
  layout: Layout,
  first: Int,
  end: Int,
) -> Bool {
  opaque

  0 <= first <= end <= plan.stretches.size
    and end < layout.starts.size
    and every segment in first..end {
      has_steps(
        rows,
        layout.starts[segment] - layout.starts[first],
        layout.shape,
        layout.bits,
        log,
        segment,
        plan.stretches[segment],
      )
    }
}

spec fn has_batch(
  rows: [u8],
  log: Sequence,
  plan: Plan,
  layout: Layout,
  first: Int,
  end: Int,
) -> Bool {
  0 <= first <= end < layout.starts.size
    and 0 <= layout.starts[first] <= layout.starts[end] <= rows.size
    and has_segments(rows[layout.starts[first]..layout.starts[end]], log, plan, layout, first, end)
}

// Fills in the ledger, on all cores.

part of ledger

// The stretches are shared out among the cores in this many portions, each of which needs a count
// for every reason.
const portions = 32

pub fn Ledger.new(log: Sequence, plan: Plan, step_bits: StepBits?) -> Ledger {
  require step_bits is none or plan.stretch_bits == segment_bits
  proved require is_plan_for(plan, log)
  claim result.is_for(log)
    and result.holders == plan.stretches
    and result.stretch_bits == plan.stretch_bits
  claim result.has_steps() == (step_bits is not none)

  (steps, counted) = if step_bits is some(bits) {
    count_in_steps(log, plan, bits)
  } else {
    (Steps { bits: 0, shape: Shape.new(0, 0), starts: [], rows: [] }, count_whole(log, plan))
  }

  totals = running_totals(log, plan, counted)
  Ledger { stretch_bits: plan.stretch_bits, holders: proof_only(plan.stretches), totals, steps }
}

// Returns the first stretch of a portion, or after the last portion, the number of stretches.
inline fn portion_start(portion: Int, plan: Plan) -> Size {
  require 0 <= portion <= portions
  claim result <= plan.stretches.size

  portion * plan.stretches.size / portions
}

// Returns each column's count in each stretch.
fn count_whole(log: Sequence, plan: Plan) -> List<List<Int>> {
  proved require is_plan_for(plan, log)
  claim are_counts(result, log, plan, 0, plan.stretches.size)

  by_portion = parallel.filled_by(
    portions,
    portion => count_stretches(
      log,
      plan,
      portion_start(portion, plan),
      portion_start(portion + 1, plan),
    ),
  )
  joined(by_portion, log, plan)
}

// Does what `count_whole` does, and writes the steps on the way.
fn count_in_steps(log: Sequence, plan: Plan, bits: StepBits) -> (Steps, List<List<Int>>) {
  require plan.stretches.size == log.segments.size
  proved require plan.stretch_bits == segment_bits and is_plan_for(plan, log)
  claim result.0.are_for(log, plan.stretches)
    and are_counts(result.1, log, plan, 0, plan.stretches.size)

  layout = Layout.new(log, plan, bits)
  var rows = List<u8>.filled(layout.starts[log.segments.size], 0)
  by_portion = count_portions(log, plan, layout, edit rows)
  proof portions_have_all_steps(rows, log, plan, layout)

  (Steps { bits, shape: layout.shape, starts: layout.starts, rows }, joined(by_portion, log, plan))
}

// Where the steps are to go.
type Layout { bits: StepBits, shape: Shape, starts: List<Size> }

fn Layout.new(log: Sequence, plan: Plan, bits: StepBits) -> Layout {
  claim result.starts.size == log.segments.size + 1
  claim result.bits == bits and result.is_for(log, plan)

  var most_rare: Size = 0
  for segment in 0..log.segments.size {
    invariant every done in 0..segment { has_rare_limit(log, done, most_rare) }

    most_rare = max(most_rare, log.rare_limit_in(segment))
  }

  shape = Shape.new(plan.columns(), most_rare)
  var starts: List<Size> = [0]
  for segment, own in log.segments {
    invariant starts.size == segment + 1 and starts[0] == 0 and is_ascending(starts)

    starts.push(as_size(starts[segment] + step_count(own.rare_calls, bits) * shape.row_size))
  }

  Layout { bits, shape, starts }
}

// Panics if the steps would take more than 2^56 bytes. This is all that a build's `never panics`
// leaves out, so nothing else belongs in it.
inline fn as_size(bytes: Int) -> Size {
  proved require bytes >= 0
  claim result == bytes

  Size(bytes)
}

fn count_portions(
  log: Sequence,
  plan: Plan,
  layout: Layout,
  edit rows: [u8],
) -> List<List<List<Int>>> {
  require plan.stretches.size == log.segments.size, layout.starts.size == log.segments.size + 1
  proved require plan.stretch_bits == segment_bits and is_plan_for(plan, log)
  proved require layout.is_for(log, plan) and rows.size == layout.starts[log.segments.size]
  claim result.size == portions
  claim every portion in 0..portions {
    are_counts(
      result[portion],
      log,
      plan,
      portion_start(portion, plan),
      portion_start(portion + 1, plan),
    )
  }

  claim every portion in 0..portions {
    has_portion(
      rows,
      log,
      plan,
      layout,
      portion_start(portion, plan),
      portion_start(portion + 1, plan),
    )
  }

  bounds = List.filled_by(portions + 1, portion => layout.starts[portion_start(portion, plan)])
  by_portion = parallel.map_parts(edit rows, bounds, (portion, edit own) => {
    count_segments(
      log,
      plan,
      layout,
      portion_start(portion, plan),
      portion_start(portion + 1, plan),
      edit own,
    )
  })

  prove every portion in 0..portions {
    has_segments(
      rows[bounds[portion]..bounds[portion + 1]],
      log,
      plan,
      layout,
      portion_start(portion, plan),
      portion_start(portion + 1, plan),
    )
  }

  by_portion
}

// Returns each column's count in each of the stretches `first..end`.
simd fn count_stretches(log: Sequence, plan: Plan, first: Size, end: Size) -> List<List<Int>> {
  require first <= end <= plan.stretches.size
  proved require is_plan_for(plan, log)
  claim are_counts(result, log, plan, first, end)

  simd512.enable()
  if first == end { return [] }

  // `seen` is never cleared, since only its changes are read.
  var seen = EachId { counts: List.filled(log.reasons.size, 0) }, counted = List<List<Int>>()
  for stretch in first..end {
    invariant has_room_after(seen, min(stretch << plan.stretch_bits, log.calls))

    ids = plan.stretches[stretch]
    before = counts_of(seen, ids)
    from = Count(stretch << plan.stretch_bits)
    log.add_to(edit seen, from, min(from + (1 << plan.stretch_bits), log.calls))
    gains = gains_of(seen, ids, before)
    prove are_stretch_counts(gains, log, ids, stretch, plan.stretch_bits) by {
      sequence.stops_at_end(log, (stretch + 1) << plan.stretch_bits)
    }

    counted.push(gains)
  }

  counted
}

// Does what `count_stretches` does where each is a segment, and writes their steps.
simd fn count_segments(
  log: Sequence,
  plan: Plan,
  layout: Layout,
  first: Size,
  end: Size,
  edit rows: [u8],
) -> List<List<Int>> {
  require first <= end <= log.segments.size
  require plan.stretches.size == log.segments.size, layout.starts.size == log.segments.size + 1
  proved require plan.stretch_bits == segment_bits and is_plan_for(plan, log)
  proved require layout.is_for(log, plan) and rows.size == layout.starts[end] - layout.starts[first]
  claim are_counts(result, log, plan, first, end)
    and has_segments(rows, log, plan, layout, first, end)

  simd512.enable()
  if first == end { return [] }

  var seen = EachId { counts: List.filled(log.reasons.size, 0) }, counted = List<List<Int>>()
  for segment in first..end {
    spec done = layout.starts[segment] - layout.starts[first]

    invariant 0 <= done <= rows.size
      and has_segments(rows[..done], log, plan, layout, first, segment)

    spec before = rows[..done]
    (from, to) = (
      layout.starts[segment] - layout.starts[first],
      layout.starts[segment + 1] - layout.starts[first],
    )
    counted.push(
      count_segment(
        log,
        segment,
        plan.stretches[segment],
        layout.shape,
        layout.bits,
        edit seen,
        edit rows[from..to],
      )
    )
    proof one_more_segment(before, rows[from..to], rows[..to], log, plan, layout, first, segment)
  }

  counted
}

inline fn count_segment(
  log: Sequence,
  segment: Size,
  ids: [Id],
  shape: Shape,
  bits: StepBits,
  edit seen: EachId,
  edit rows: [u8],
) -> List<Int> {
  require segment < log.segments.size
  proved require seen.counts.size == log.reasons.size and ids.size <= shape.columns
  proved require has_rare_limit(log, segment, (1 << shape.width) - 1)
  proved require rows.size == step_count(log.segments[segment].rare_calls, bits) * shape.row_size
  proved require has_room_after(seen, segment * segment_size)
    and every id in ids { id < log.reasons.size }
  claim has_room_after(seen, (segment + 1) * segment_size)
  claim seen.counts.size == log.reasons.size
    and are_stretch_counts(result, log, ids, segment, segment_bits)
  claim has_steps(rows, 0, shape, bits, log, segment, ids)

  (from, to) = (segment * segment_size, min((segment + 1) * segment_size, log.calls))
  before = counts_of(seen, ids)
  write_steps(log, segment, ids, before, shape, bits, edit seen, edit rows)
  log.add_common_to(edit seen, from, to)
  prove every id: Id {
    seen.count_for(id) - (old seen).count_for(id) == log.calls_for(id, from, to)
  } by {
    sequence.counts_whole_row(log, segment, id)
  }

  proof sequence.stops_at_end(log, (segment + 1) * segment_size)
  gains_of(seen, ids, before)
}

// Counts a segment's rare calls, and writes a row after each step of them.
inline fn write_steps(
  log: Sequence,
  segment: Size,
  ids: [Id],
  before: [Size],
  shape: Shape,
  bits: StepBits,
  edit seen: EachId,
  edit rows: [u8],
) {
  require segment < log.segments.size
  proved require seen.counts.size == log.reasons.size
    and ids.size <= shape.columns
    and before == ids.map(id => seen.count_for(id))
  proved require has_rare_limit(log, segment, (1 << shape.width) - 1)
  proved require rows.size == step_count(log.segments[segment].rare_calls, bits) * shape.row_size
  proved require seen.room() >= segment_size and every id in ids { id < log.reasons.size }
  claim seen.room() >= (old seen).room() - segment_size
  claim seen.counts.size == log.reasons.size and has_steps(rows, 0, shape, bits, log, segment, ids)
  claim every id: Id {
    seen.count_for(id) - (old seen).count_for(id)
      == log.among_rare(id, segment, log.segments[segment].rare_calls)
  }

  rare_calls = log.segments[segment].rare_calls
  row = log.rare_row(log.start_at(segment * segment_size))
  proof sequence.has_row(log, segment)
  var done: Rank = 0
  for step in 0..step_count(rare_calls, bits) {
    // `seen` has gained just the first `done` rare calls.
    invariant every id: Id {
      seen.count_for(id) - (old seen).count_for(id) == log.among_rare(id, segment, done)
    }

    invariant step * shape.row_size <= rows.size and seen.room() >= (old seen).room() - done

    next = min(step << bits, Int(rare_calls))
    row.add_to(edit seen, done, next)
    prove every id: Id {
      seen.count_for(id) - (old seen).count_for(id) == log.among_rare(id, segment, next)
    } by {
      counting.counts_slice(row.ids, id, done, next)
    }

    gains = gains_of(seen, ids, before)
    prove gains == step_row(log, segment, step, bits, ids)
    prove every column in 0..ids.size { gains[column] < 1 << shape.width } by {
      counting.counts_grow(row.ids, ids[column], next, rare_calls)
    }

    at = step * shape.row_size
    spec earlier = rows[..at]
    shape.write_row(edit rows[at..at + shape.row_size], 0, gains)
    proof one_more_step(
      earlier,
      rows[at..at + shape.row_size],
      rows[..at + shape.row_size],
      shape,
      bits,
      log,
      segment,
      ids,
      step,
    )
    done = next
  }

  prove done == rare_calls
  spec written = rows[..step_count(rare_calls, bits) * shape.row_size]
  prove has_steps(written, 0, shape, bits, log, segment, ids)
}

inline fn counts_of(seen: EachId, ids: [Id]) -> List<Size> {
  proved require every id in ids { id < seen.counts.size }
  claim result == ids.map(id => seen.count_for(id))

  ids.map(id => seen.counts[id])
}

inline fn gains_of(seen: EachId, ids: [Id], before: [Size]) -> List<Int> {
  require before.size == ids.size
  proved require every id in ids { id < seen.counts.size }
  claim result.size == ids.size
    and every column, id in ids { result[column] == seen.count_for(id) - before[column] }

  List.filled_by(ids.size, column => seen.counts[ids[column]] - before[column])
}

fn joined(take by_portion: List<List<List<Int>>>, _log: Sequence, _plan: Plan) -> List<List<Int>> {
  proved require by_portion.size == portions
  proved require every portion in 0..portions {
    are_counts(
      by_portion[portion],
      _log,
      _plan,
      portion_start(portion, _plan),
      portion_start(portion + 1, _plan),
    )
  }

  claim are_counts(result, _log, _plan, 0, _plan.stretches.size)

  var counted = List<List<Int>>()
  for portion, counts in take by_portion {
    invariant are_counts(counted, _log, _plan, 0, portion_start(portion, _plan))

    counted.append(counts)
  }

  counted
}

fn running_totals(log: Sequence, plan: Plan, counted: [List<Int>]) -> Table {
  proved require are_counts(counted, log, plan, 0, plan.stretches.size)
  claim are_totals(result, log, plan.stretches, plan.stretch_bits)

  var table = Table.new(Shape.new(plan.columns(), log.calls))
  var totals = List.filled(plan.columns(), 0)
  table.push(totals)
  for stretch, counts in counted {
    invariant are_totals(table, log, plan.stretches[..stretch], plan.stretch_bits)
      and table.cells[stretch] == totals
    invariant every total in totals { 0 <= total <= min(stretch << plan.stretch_bits, log.calls) }

    prove are_stretch_counts(counts, log, plan.stretches[stretch], stretch, plan.stretch_bits)
    prove every column in 0..counts.size { 0 <= counts[column] <= log.calls } by {
      stretch_is_bounded(log, plan.stretches[stretch][column], stretch, plan.stretch_bits)
    }

    add_counts(edit totals, counts)
    prove every column in 0..totals.size {
      totals[column] <= min((stretch + 1) << plan.stretch_bits, log.calls)
    } by {
      stretch_is_bounded(
        log,
        plan.stretches[stretch].get(column) else 0,
        stretch,
        plan.stretch_bits,
      )
    }

    table.push(totals)
  }

  table.shrink_to_fit()
  table
}

inline fn add_counts(edit totals: [Int], counts: [Int]) {
  require counts.size <= totals.size
  proved require every column in 0..counts.size {
    0 <= totals[column] <= 1 << 48 and 0 <= counts[column] <= 1 << 48
  }

  claim every column in 0..totals.size {
    totals[column] == (old totals)[column] + (counts.get(column) else 0)
  }

  for done, count in counts { totals[done] += count }
}

pub spec fn is_plan_for(plan: Plan, log: Sequence) -> Bool {
  covers(plan.stretches, plan.stretch_bits, log) and plan.reason_count() == log.reasons.size
}

// Whether there's room to count all the calls from a position on.
spec fn has_room_after(seen: EachId, position: Int) -> Bool {
  seen.room() >= (1 << 56) - sequence.room_per_call * position
}

spec fn is_ascending(numbers: [Int]) -> Bool {
  every later in 0..numbers.size {
    every earlier in 0..=later { numbers[earlier] <= numbers[later] }
  }
}

// The portion that a stretch is in, if that's before portion `end`.
spec fn portion_of(plan: Plan, stretch: Int, end: Int) -> Int {
  require 0 <= end <= portions, 0 <= stretch < portion_start(end, plan)
  claim 0 <= result < end
    and portion_start(result, plan) <= stretch < portion_start(result + 1, plan)

  if portion_start(end - 1, plan) <= stretch { end - 1 } else { portion_of(plan, stretch, end - 1) }
}

spec fn are_counts(counted: [List<Int>], log: Sequence, plan: Plan, first: Int, end: Int) -> Bool {
  0 <= first <= end <= plan.stretches.size
    and counted.size == end - first
    and every k, counts in counted {
      are_stretch_counts(counts, log, plan.stretches[first + k], first + k, plan.stretch_bits)
    }
}

spec fn are_stretch_counts(
  counts: [Int],
  log: Sequence,
  ids: [Id],
  stretch: Int,
  stretch_bits: StretchBits,
) -> Bool {
  opaque

  counts.size == ids.size and every column, id in ids {
    counts[column] == calls_in_stretch(log, id, stretch, stretch_bits)
  }
}

spec fn has_rare_limit(log: Sequence, segment: Int, limit: Int) -> Bool {
  0 <= segment < log.segments.size and every id: Id {
    log.among_rare(id, segment, log.segments[segment].rare_calls) <= limit
  }
}

spec fn Layout.is_for(self, log: Sequence, plan: Plan) -> Bool {
  @shape.columns == plan.columns()
    and @starts.size == log.segments.size + 1
    and @starts[0] == 0
    and is_ascending(@starts)
    and every segment in 0..log.segments.size {
      has_rare_limit(log, segment, (1 << @shape.width) - 1)
        and @starts[segment + 1]
          == @starts[segment]
            + step_count(log.segments[segment].rare_calls, @bits) * @shape.row_size
    }
}

spec fn has_first_steps(
  rows: [u8],
  shape: Shape,
  bits: StepBits,
  log: Sequence,
  segment: Int,
  ids: [Id],
  count: Int,
) -> Bool {
  0 <= segment < log.segments.size and every step in 0..count {
    shape.has_row(rows, step * shape.row_size, step_row(log, segment, step, bits, ids))
  }
}

// Whether these are the steps of the segments `first..end`.
spec fn has_segments(
  rows: [u8],
  log: Sequence,
  plan: Plan,
  layout: Layout,
  first: Int,
  end: Int,
) -> Bool {
  opaque

  0 <= first <= end <= plan.stretches.size
    and end < layout.starts.size
    and every segment in first..end {
      has_steps(
        rows,
        layout.starts[segment] - layout.starts[first],
        layout.shape,
        layout.bits,
        log,
        segment,
        plan.stretches[segment],
      )
    }
}

spec fn has_portion(
  rows: [u8],
  log: Sequence,
  plan: Plan,
  layout: Layout,
  first: Int,
  end: Int,
) -> Bool {
  0 <= first <= end < layout.starts.size
    and 0 <= layout.starts[first] <= layout.starts[end] <= rows.size
    and has_segments(rows[layout.starts[first]..layout.starts[end]], log, plan, layout, first, end)
}

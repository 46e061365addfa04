// Running counts of the candidates, all through the log. A count over a long period is the
// difference between two of them, and what the compressed log has between those and the period's
// ends.
//
// A reason has a column only where it's a candidate, and then leaves it to another. So a column's
// totals mean nothing alone, and can only be subtracted while one reason holds it.

import parallel
import cpu/simd512
import ./alphabet { Id }
import ./bits { Packer }
import ./counters { EachId }
import ./segments { segment_bits, segment_size }
import ./sequence { End, Sequence }

pub type Column = u32
pub type StretchBits = Int where segment_bits <= it <= 56
pub type StepBits = Int where 0 <= it <= segment_bits

// The log is cut into stretches of whole segments. Row n of `totals` is for the calls before
// stretch n, and is small enough to stay cached.
//
// If a stretch is one segment, there may be `steps` too, to shorten the count of a rare reason. Row
// `first_steps[n] + k` is for the first `k << step_bits` rare calls of segment n.
pub type Ledger {
  pub readonly stretch_bits: StretchBits,
  step_bits: StepBits,
  totals: Table,
  first_steps: List<Size>,
  steps: Table,
}

type Table { shape: Shape, rows: List<u8> }
type Shape { columns: Size, width: bits.Width, row_size: Int where 1 <= it <= 1 << 36 }

// Hands out the columns, a stretch of the log at a time. `stretches` has who held each column in
// the stretches that are over.
pub type Plan {
  stretches: List<List<Id>>,
  holders: List<Holder>,
  latest_columns: List<Column>,
  first_free: Size,
}

type Holder { id: Id, until: Size }

// The stretches are counted in this many batches, each of which needs a count for every reason.
const batches = 32

pub fn Plan.new(reason_count: Size) -> Plan {
  Plan { stretches: [], holders: [], latest_columns: List.filled(reason_count, 0), first_free: 0 }
}

// Returns a reason's column from this stretch up to, but not including, the stretch `until`.
pub inline fn Plan.reserve(edit self, id: Id, until: Size) -> Column {
  latest = @latest_columns[id]
  if edit @holders.get(latest) is some(holder) and holder.id == id {
    holder.until = max(holder.until, until)
    return latest
  }

  while @holders.get(@first_free) is some(holder) and holder.until > @stretches.size {
    @first_free += 1
  }

  @holders.grow_to(@first_free + 1, Holder { id, until })
  @holders[@first_free] = Holder { id, until }
  @latest_columns[id] = Column(@first_free)
  Column(@first_free)
}

pub fn Plan.columns(self) -> Size { @holders.size }

pub fn Plan.end_stretch(edit self) {
  @stretches.push(@holders.map(holder => holder.id))
  @first_free = 0
}

// The plan has to cover the log.
pub fn Ledger.new(
  log: Sequence,
  plan: Plan,
  stretch_bits: StretchBits,
  step_bits: StepBits?,
) -> Ledger {
  require step_bits is none or stretch_bits == segment_bits

  var first_steps = List<Size>(), most_rare = 0
  if step_bits is some(shift) {
    first_steps.push(0)
    for segment in 0..plan.stretches.size {
      first_steps.push(
        first_steps[segment] + Int(log.segments[segment].rare_calls).ceil_div(1 << shift) + 1
      )
      most_rare = max(most_rare, log.rare_limit_in(segment))
    }
  }

  shape = Shape.new(plan.holders.size, most_rare)
  var rows = List<u8>.filled((first_steps.last() else 0) * shape.row_size, 0)
  per_batch = max(plan.stretches.size.ceil_div(batches), 1)
  bounds = List.filled_by(plan.stretches.size.ceil_div(per_batch) + 1, batch => {
    if step_bits is none {
      0
    } else {
      first_steps[min(batch * per_batch, plan.stretches.size)] * shape.row_size
    }
  })

  counted = parallel.map_parts(edit rows, bounds, (batch, edit own) => {
    stretches = plan.stretches[batch * per_batch..].first_items(per_batch)
    count_stretches(log, stretches, batch * per_batch, stretch_bits, step_bits, shape, edit own)
  })

  Ledger {
    stretch_bits,
    step_bits: step_bits else 0,
    totals: running_totals(counted, Shape.new(shape.columns, log.calls)),
    first_steps,
    steps: Table { shape, rows },
  }
}

pub inline fn Ledger.has_steps(self) -> Bool { not @first_steps.is_empty() }

// Returns a column's running count at the start of a stretch, or at the end of the last.
pub inline fn Ledger.total(self, stretch: Size, column: Column) -> Int {
  @totals.at(stretch, column)
}

// Returns the least and the most that a column's running count can be at an end, if its reason is
// rare there and so many rare calls come before that end in its segment.
pub inline fn Ledger.bounds(self, end: End, rare_calls: Size, column: Column) -> (Int, Int) {
  total = @total(end.segment, column)
  first = @first_steps[end.segment]
  (earlier, later) = (rare_calls >> @step_bits, (rare_calls + (1 << @step_bits) - 1) >> @step_bits)
  (total + @steps.at(first + earlier, column), total + @steps.at(first + later, column))
}

// Returns the running count that's between those bounds, by counting from the nearer step.
pub inline fn Ledger.settle(
  self,
  log: Sequence,
  end: End,
  rare_calls: Size,
  id: Id,
  bounds: (Int, Int),
) -> Int {
  if bounds.0 == bounds.1 { return bounds.0 }

  step = @nearest_step(end, rare_calls)
  count = log.rare_row(end).count(id, min(step, rare_calls), max(step, rare_calls))
  if step < rare_calls { bounds.0 + count } else { bounds.1 - count }
}

// Starts to fetch the totals of the first columns, which the most common reasons have.
pub inline fn Ledger.prefetch_totals(self, stretch: Size) { @totals.prefetch(stretch, 0) }

// Starts to fetch the memory that `bounds` reads.
pub inline fn Ledger.prefetch_bounds(self, end: End, rare_calls: Size, column: Column) {
  row = @first_steps[end.segment] + (rare_calls >> @step_bits)
  @steps.prefetch(row, column)
  @steps.prefetch(row + 1, column)
}

// Starts to fetch the memory that `settle` reads.
pub inline fn Ledger.prefetch_settling(self, log: Sequence, end: End, rare_calls: Size) {
  step = @nearest_step(end, rare_calls)
  log.rare_row(end).prefetch(min(step, rare_calls), max(step, rare_calls))
}

pub fn Ledger.size_in_bytes(self) -> Int {
  @totals.rows.size + 8 * @first_steps.size + @steps.rows.size
}

inline fn Ledger.nearest_step(self, end: End, rare_calls: Size) -> Int {
  min(((rare_calls + ((1 << @step_bits) >> 1)) >> @step_bits) << @step_bits, end.rare_calls())
}

fn Shape.new(columns: Size, largest: Size) -> Shape {
  width = bits.Width(largest.bit_width())
  Shape { columns, width, row_size: (columns * width).ceil_div(8) + bits.spare_bytes }
}

inline fn Table.at(self, row: Size, column: Column) -> Int {
  bits.number_at(@rows, 8 * @shape.row_size * row + Int(column) * @shape.width, @shape.width)
}

inline fn Table.prefetch(self, row: Size, column: Column) {
  @rows.prefetch(@shape.row_size * row + Int(column) * @shape.width / 8)
}

// Returns each column's count in each of the stretches, of which the first has this number. It
// writes their steps too, if there are to be any.
simd fn count_stretches(
  log: Sequence,
  stretches: [List<Id>],
  first: Size,
  stretch_bits: StretchBits,
  step_bits: StepBits?,
  shape: Shape,
  edit rows: [u8],
) -> List<List<Int>> {
  simd512.enable()

  // `seen` is never cleared, since only its changes are read.
  var seen = EachId { counts: List.filled(log.reasons.size, 0) }
  var counted = List<List<Int>>()
  var row = 0
  for index, holders in stretches {
    before = holders.map(id => seen.counts[id])
    from = (first + index) << stretch_bits
    if step_bits is some(shift) {
      start = log.start_at(from)
      row += 1  // The first step is all zeros.
      for step in 0..start.rare_calls() by 1 << shift {
        log.rare_row(start).add_to(edit seen, step, min(step + (1 << shift), start.rare_calls()))
        var packer = Packer.new()
        edit out = rows.chunk(row, shape.row_size)
        for column, id in holders {
          packer.push(edit out, u64(seen.counts[id] - before[column]), shape.width)
        }

        row += 1
      }

      log.add_common_to(edit seen, from, min(from + segment_size, log.calls))
    } else {
      log.add_to(edit seen, from, min(from + (1 << stretch_bits), log.calls))
    }

    counted.push(
      List.filled_by(holders.size, column => seen.counts[holders[column]] - before[column])
    )
  }

  counted
}

fn running_totals(batches_counted: [List<List<Int>>], shape: Shape) -> Table {
  var rows = List<u8>.filled((batches_counted.sum(batch => batch.size) + 1) * shape.row_size, 0)
  var totals = List.filled(shape.columns, 0), row = 1
  for batch in batches_counted {
    for counts in batch {
      for column, count in counts { totals[column] += count }
      var packer = Packer.new()
      edit out = rows.chunk(row, shape.row_size)
      for total in totals { packer.push(edit out, u64(total), shape.width) }
      row += 1
    }
  }

  Table { shape, rows }
}

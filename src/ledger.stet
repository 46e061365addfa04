// Running counts of the candidates, at checkpoints all through the log. A count over a long period
// is the difference between two of them, and what the compressed log has between those and the
// period's ends.
//
// A reason has a column only where it's a candidate, and then leaves it to another. So a column's
// numbers mean nothing alone, and can only be subtracted while one reason holds it.

import cpu/simd512
import ./alphabet { Id }
import ./bits { Packer }
import ./sequence { Sequence }

pub type Column = u32
pub type StepBits = Int where 0 <= it <= 56

// Row n is for the calls before `n << step_bits`, and the last row is for all of them.
pub type Ledger {
  pub readonly step_bits: StepBits,
  width: bits.Width,
  row_size: Size where it >= 1,
  rows: List<u8>,
}

// Hands out the columns, a stretch of the log at a time. `stretches` has who held each column in
// the stretches that are over.
pub type Plan {
  stretches: List<List<Id>>,
  holders: List<Holder>,
  latest_columns: List<Column>,
  first_free: Size,
}

type Holder { id: Id, until: Size }

// The stretches are counted in this many batches, each of which needs a count for every reason.
const batches = 32

pub fn Plan.new(reason_count: Size) -> Plan {
  Plan { stretches: [], holders: [], latest_columns: List.filled(reason_count, 0), first_free: 0 }
}

// Returns a reason's column from this stretch up to, but not including, the stretch `until`.
pub inline fn Plan.reserve(edit self, id: Id, until: Size) -> Column {
  latest = @latest_columns[id]
  if edit @holders.get(latest) is some(holder) and holder.id == id {
    holder.until = max(holder.until, until)
    return latest
  }

  while @holders.get(@first_free) is some(holder) and holder.until > @stretches.size {
    @first_free += 1
  }

  @holders.grow_to(@first_free + 1, Holder { id, until })
  @holders[@first_free] = Holder { id, until }
  @latest_columns[id] = Column(@first_free)
  Column(@first_free)
}

pub fn Plan.end_stretch(edit self) {
  @stretches.push(@holders.map(holder => holder.id))
  @first_free = 0
}

// The plan has to cover the log, with stretches of `steps_per_stretch` checkpoints.
pub fn Ledger.new(
  log: Sequence,
  plan: Plan,
  step_bits: StepBits,
  steps_per_stretch: Size,
) -> Ledger {
  width = bits.Width(log.calls.bit_width())
  columns = plan.holders.size
  row_size = (columns * width).ceil_div(8) + bits.spare_bytes
  var rows = List<u8>.filled((log.calls.ceil_div(1 << step_bits) + 1) * row_size, 0)
  shape = Ledger { step_bits, width, row_size, rows: [] }

  // Each batch counts from 0, and is then told what came before it.
  per_batch = max(plan.stretches.size.ceil_div(batches), 1)
  batch_size = per_batch * steps_per_stretch * row_size
  rows[row_size..].parallel_chunks(batch_size, (at, edit batch) => {
    stretches = plan.stretches[at / batch_size * per_batch..]
    shape.count_batch(log, at / row_size, stretches, steps_per_stretch, columns, edit batch)
  })

  var befores = List<List<Int>>(), totals = List.filled(columns, 0)
  for batch in rows[row_size..].chunks(batch_size) {
    befores.push(totals)
    for column, edit total in totals {
      total += shape.count_in(batch.last_items(row_size), Column(column))
    }
  }

  rows[row_size..].parallel_chunks(batch_size, (at, edit batch) => {
    before = befores[at / batch_size]
    var counts = List.filled(columns, 0)
    for index in 0..batch.size / row_size {
      edit row = batch.chunk(index, row_size)
      for column, edit count in counts {
        count = before[column] + shape.count_in(row, Column(column))
      }

      shape.write(counts, edit row)
    }
  })

  Ledger { ..shape, rows }
}

// Returns a ledger with only some of these checkpoints, and the last.
pub fn Ledger.thinned(self, step_bits: StepBits) -> Ledger {
  require step_bits >= @step_bits

  last = @rows.size / @row_size - 1
  stride = 1 << (step_bits - @step_bits)
  var rows = List<u8>()
  for kept in 0..=last.ceil_div(stride) {
    rows.extend(@rows.chunk(min(kept * stride, last), @row_size))
  }

  rows.shrink_to_fit()
  Ledger { step_bits, width: @width, row_size: @row_size, rows }
}

// Returns a column's running count at a checkpoint.
pub inline fn Ledger.at(self, checkpoint: Size, column: Column) -> Int {
  @count_in(@row(checkpoint), column)
}

// Returns a checkpoint's row, and those after it, for `count_in` to read.
pub inline fn Ledger.row(self, checkpoint: Size) -> [u8] { @rows[checkpoint * @row_size..] }

pub inline fn Ledger.count_in(self, row: [u8], column: Column) -> Size {
  bits.number_at(row, Int(column) * @width, @width)
}

// Starts to fetch the memory that `at` reads.
pub inline fn Ledger.prefetch(self, checkpoint: Size, column: Column) {
  @rows.prefetch(checkpoint * @row_size + Int(column) * @width / 8)
}

pub fn Ledger.size_in_bytes(self) -> Int { @rows.size }

// Writes the rows that follow the checkpoint `first`, at which the first of `stretches` starts.
simd fn Ledger.count_batch(
  self,
  log: Sequence,
  first: Size,
  stretches: [List<Id>],
  steps_per_stretch: Size,
  columns: Size,
  edit rows: [u8],
) {
  simd512.enable()

  // `seen` is never cleared. `taken` has how much of it each column has taken in.
  var seen = List.filled(log.reasons.size, 0), taken = List.filled(columns, 0)
  var counts = List.filled(columns, 0)
  for index in 0..rows.size / @row_size {
    holders = stretches[index / steps_per_stretch]
    for column, id in holders { taken[column] = seen[id] }

    from = (first + index) << @step_bits
    log.each_count(from, min(from + (1 << @step_bits), log.calls), (id, calls) => {
      seen[id] += calls
    })

    for column, id in holders { counts[column] += seen[id] - taken[column] }
    @write(counts, edit rows.chunk(index, @row_size))
  }
}

inline fn Ledger.write(self, counts: [Int], edit row: [u8]) {
  var packer = Packer.new()
  for count in counts { packer.push(edit row, u64(count), @width) }
}

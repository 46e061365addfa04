// Hands out the ledger's columns, a stretch of the log at a time.

import ./alphabet { Id }
import ./limits { ReasonCount }
import ./segments { segment_bits }

pub type Column = u32
pub type StretchBits = Int where segment_bits <= it <= 53

// `stretches` has who held each column in the stretches that are over, and `start` is where the
// next one starts.
pub type Plan {
  pub readonly stretch_bits: StretchBits,
  pub readonly stretches: List<List<Id>>,
  pub readonly start: Size,
  holders: List<Holder>,
  latest_columns: List<Column>,
  first_free: Size,
} where first_free <= holders.size <= latest_columns.size <= 1 << 32
  claim every column, holder in @holders {
    @latest_columns.get(holder.id) is some(latest) and latest == column
  }
  claim @start == @stretches.size << @stretch_bits
  claim every stretch in @stretches {
    stretch.size <= @holders.size and every id in stretch { id < @latest_columns.size }
  }

type Holder { id: Id, until: Int }

// A reason's hold on a column, for the calls `from..to`.
pub spec data Lease { id: Id, column: Column, from: Int, to: Int }

// Whether a lease's reason has its column in each of these stretches that has any of its calls.
pub spec fn Lease.is_met(self, stretches: [List<Id>], stretch_bits: StretchBits) -> Bool {
  every number, holders in stretches {
    if number << stretch_bits < @to and @from < (number + 1) << stretch_bits {
      holders.get(@column) == @id
    }
  }
}

// Whether a lease has been met so far, and will be for the rest of its calls.
pub spec fn Plan.keeps(self, lease: Lease) -> Bool {
  opaque

  lease.is_met(@stretches, @stretch_bits)
    and lease.column < @holders.size
    and (lease.to <= @start
      or (@holders[lease.column].id == lease.id and @holders[lease.column].until >= lease.to))
}

pub spec fn Plan.keeps_all_of(self, earlier: Plan) -> Bool {
  @stretch_bits == earlier.stretch_bits
    and @reason_count() == earlier.reason_count()
    and every lease: Lease { @keeps(lease) or not earlier.keeps(lease) }
}

pub fn Plan.new(reason_count: ReasonCount, stretch_bits: StretchBits) -> Plan {
  claim result.stretch_bits == stretch_bits
    and result.stretches.is_empty()
    and result.reason_count() == reason_count

  latest_columns = List.filled(reason_count, Column(0))
  Plan { stretch_bits, stretches: [], start: 0, holders: [], latest_columns, first_free: 0 }
}

// Returns a reason's column from this stretch on, for the calls before `until`.
pub inline fn Plan.reserve(edit self, id: Id, until: Int) -> Column {
  proved require id < @reason_count()
  claim @keeps_all_of(old self) and @stretches == old @stretches
  claim every lease: Lease {
    if lease.id == id and lease.column == result and @start <= lease.from and lease.to <= until {
      @keeps(lease)
    }
  }

  latest = @latest_columns[id]
  if edit @holders.get(latest) is some(holder) and holder.id == id {
    holder.until = max(holder.until, until)
    return latest
  }

  while @holders.get(@first_free) is some(holder) and holder.until > @start { @first_free += 1 }

  proof has_spare_column(@holders, @latest_columns, id)
  @holders.grow_to(@first_free + 1, Holder { id, until })
  @holders[@first_free] = Holder { id, until }
  @latest_columns[id] = Column(@first_free)
  Column(@first_free)
}

pub fn Plan.columns(self) -> ReasonCount { @holders.size }

pub spec fn Plan.reason_count(self) -> Int { @latest_columns.size }

pub fn Plan.end_stretch(edit self) {
  require @start + (1 << @stretch_bits) <= 1 << 56
  claim @keeps_all_of(old self) and @stretches.size == old @stretches.size + 1

  @stretches.push(@holders.map(holder => holder.id))
  @start += 1 << @stretch_bits
  @first_free = 0
}

// No reason holds two columns, so there's room for one that holds none.
proof fn has_spare_column(holders: [Holder], latest_columns: [Column], id: Id) {
  require id < latest_columns.size, every holder in holders { holder.id != id }
  require every column, holder in holders {
    latest_columns.get(holder.id) is some(latest) and latest == column
  }

  claim holders.size < latest_columns.size

  pigeonhole_in_range(
    holders.map(holder => holder.id) + [id],
    other => Int(other),
    0,
    latest_columns.size,
  )
}

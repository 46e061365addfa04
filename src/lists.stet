// A block's list of candidates, packed. Each entry is a count, an id and a column, in just the bits
// that they could need. The largest counts come first, and a count of 0 ends the list.

import ./alphabet { Id }
import ./bits { Packer }
import ./ledger { Column }

// `count` is for the whole block.
pub data Entry { id: Id, column: Column, count: Size }

pub type Widths { count: bits.Width, id: NarrowWidth, column: NarrowWidth }
type NarrowWidth = Int where 0 <= it <= 32

// `bytes` starts with the list, and has spare bytes after it.
pub data Listing { bytes: [u8], widths: Widths }

pub fn Widths.new(largest_count: Size, reason_count: Size, columns: Size) -> Widths {
  Widths {
    count: largest_count.bit_width(),
    id: max(reason_count - 1, 0).bit_width(),
    column: max(columns - 1, 0).bit_width(),
  }
}

// The entries have to be in order, with counts above 0.
pub fn packed(entries: [Entry], widths: Widths) -> List<u8> {
  size = (entries.size * widths.total() + widths.count).ceil_div(8)
  var bytes = List<u8>.filled(size + bits.spare_bytes, 0), packer = Packer.new()
  for entry in entries {
    packer.push(edit bytes, u64(entry.count), widths.count)
    packer.push(edit bytes, entry.id, widths.id)
    packer.push(edit bytes, entry.column, widths.column)
  }

  bytes.truncate(size)
  bytes
}

// Returns an entry if its count is above the cutoff. The one before it has to have been.
pub inline fn Listing.entry_above(self, index: Int, cutoff: Size) -> Entry? {
  at = index * @widths.total()
  count = bits.number_at(@bytes, at, @widths.count)
  if count <= cutoff { return none }

  id = bits.number_at(@bytes, at + @widths.count, @widths.id)
  column = bits.number_at(@bytes, at + @widths.count + @widths.id, @widths.column)
  Entry { id: Id(id), column: Column(column), count }
}

pub fn Listing.entries_above(self, cutoff: Size) -> List<Entry> {
  var entries = List<Entry>()
  while @entry_above(entries.size, cutoff) is some(entry) { entries.push(entry) }
  entries
}

inline fn Widths.total(self) -> Int { @count + @id + @column }

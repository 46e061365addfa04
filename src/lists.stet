// A block's list of candidates, packed. Each entry is a count, an id and a column, in just the bits
// that they could need. The largest counts come first, and a count of 0 ends the list.

part proofs/lists

import ./alphabet { Id }
import ./bits { Packer, field }
import ./plan { Column }

// `count` is for the whole block.
pub data Entry { id: Id, column: Column, count: Size }

pub type Widths { count: bits.Width, id: NarrowWidth, column: NarrowWidth }
type NarrowWidth = Int where 0 <= it <= 32

// `bytes` starts with the list, and has spare bytes after it.
pub data Listing { bytes: [u8], widths: Widths }

// Whether this is the list of these entries.
pub spec fn Listing.holds(self, entries: [Entry]) -> Bool {
  opaque

  entries.size * @widths.total() + @widths.count <= 8 * @bytes.size
    and (every index, entry in entries {
      entry.count > 0 and has_entry(@bytes, @widths, index * @widths.total(), entry)
    })
    and field(@bytes, entries.size * @widths.total(), @widths.count) == 0
}

pub spec fn Widths.has_room_for(self, entry: Entry) -> Bool {
  entry.count < 1 << @count and entry.id < 1 << @id and entry.column < 1 << @column
}

pub spec fn is_largest_first(entries: [Entry]) -> Bool {
  every later in 0..entries.size {
    every earlier in 0..later { entries[earlier].count >= entries[later].count }
  }
}

pub fn Widths.new(largest_count: Size, reason_count: Size, columns: Size) -> Widths {
  claim every entry: Entry {
    if entry.count <= largest_count and entry.id < reason_count and entry.column < columns {
      result.has_room_for(entry)
    }
  }

  Widths {
    count: largest_count.bit_width(),
    id: max(reason_count - 1, 0).bit_width(),
    column: max(columns - 1, 0).bit_width(),
  }
}

// The entries have to be in order, with counts above 0.
pub fn packed(entries: [Entry], widths: Widths) -> List<u8> {
  spec all_fit = every entry in entries { entry.count > 0 and widths.has_room_for(entry) }

  claim if all_fit { Listing { bytes: result, widths }.holds(entries) }

  size = (entries.size * widths.total() + widths.count).ceil_div(8)
  var bytes = List<u8>.filled(size + bits.spare_bytes, 0), packer = Packer.new()
  for done, entry in entries {
    invariant packer.position() == done * widths.total() and bytes.size == size + bits.spare_bytes
    invariant if all_fit { packer.follows(bytes) }
    invariant if all_fit {
      every k in 0..done { has_entry(bytes, widths, k * widths.total(), entries[k]) }
    }

    prove every k in 0..done { (k + 1) * widths.total() <= done * widths.total() }
    push_entry(edit packer, edit bytes, widths, entry)
  }

  prove every k in 0..entries.size { (k + 1) * widths.total() <= entries.size * widths.total() }
  packer.push(edit bytes, 0, widths.count)
  spec whole = bytes
  bytes.truncate(size)
  prove bits.same_fields(bytes, whole, 8 * size) by { bits.start_has_same_fields(bytes, whole) }
  bytes
}

// Returns an entry if its count is above the cutoff. The one before it has to have been.
pub inline fn Listing.entry_above(self, index: Int, cutoff: Size) -> Entry? {
  claim every entries: List<Entry> {
    if @holds(entries) and 0 <= index <= entries.size {
      if index < entries.size and entries[index].count > cutoff {
        result == entries[index]
      } else {
        result is none
      }
    }
  }

  at = index * @widths.total()
  count = bits.number_at(@bytes, at, @widths.count)
  if count <= cutoff { return none }

  id = bits.number_at(@bytes, at + @widths.count, @widths.id)
  column = bits.number_at(@bytes, at + @widths.count + @widths.id, @widths.column)
  Entry { id: Id(id), column: Column(column), count }
}

pub fn Listing.entries_above(self, cutoff: Size) -> List<Entry> {
  claim every all: List<Entry> {
    if @holds(all) {
      result.is_prefix_of(all) and (result.size == all.size or all[result.size].count <= cutoff)
    }
  }

  var entries = List<Entry>()
  while @entry_above(entries.size, cutoff) is some(entry) {
    invariant every all: List<Entry> {
      if @holds(all) { entries.is_prefix_of(all) }
    }

    entries.push(entry)
  }

  entries
}

inline fn push_entry(edit packer: Packer, edit bytes: [u8], widths: Widths, entry: Entry) {
  spec start = (old packer).position()
  spec is_sound = (old packer).follows(old bytes) and widths.has_room_for(entry)

  claim packer.position() == start + widths.total()
  claim if is_sound {
    packer.follows(bytes) and has_entry(bytes, widths, start, entry)
  }

  claim if is_sound { bits.same_fields(bytes, old bytes, start) }

  packer.push(edit bytes, u64(entry.count), widths.count)
  packer.push(edit bytes, entry.id, widths.id)
  packer.push(edit bytes, entry.column, widths.column)
}

spec fn has_entry(bytes: [u8], widths: Widths, at: Int, entry: Entry) -> Bool {
  field(bytes, at, widths.count) == entry.count
    and field(bytes, at + widths.count, widths.id) == entry.id
    and field(bytes, at + widths.count + widths.id, widths.column) == entry.column
}

inline fn Widths.total(self) -> Int { @count + @id + @column }

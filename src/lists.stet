// A block's list of candidates, packed. Each entry is a count, an id and a column, in just the bits
// that they could need. The largest counts come first, and a count of 0 ends the list.

part proofs/lists

import ./alphabet { Id }
import ./bits { Packer, field }
import ./plan { Column }

// `count` is for the whole block.
pub data Entry { id: Id, column: Column, count: Size }

pub type Widths { count: bits.Width, id: NarrowWidth, column: NarrowWidth }
type NarrowWidth = Int where 0 <= it <= 32

// `bytes` starts with the list, and has spare bytes after it. `entries` is what has been packed.
pub type Listing { bytes: [u8], widths: Widths, pub readonly entries: ProofOnly<List<Entry>> }
  claim is_list(@bytes, @widths, @entries)

pub type Packed {
  pub readonly widths: Widths,
  bytes: List<u8>,
  pub readonly entries: ProofOnly<List<Entry>>,
}
  claim is_list(@bytes, @widths, @entries)

// Lists that are kept end to end. List n is at byte `starts[n]`.
pub type Lists {
  widths: Widths,
  starts: List<Size>,
  bytes: List<u8>,
  pub readonly entries: ProofOnly<List<List<Entry>>>,
}
  claim @starts.size == @entries.size
  claim every index, start in @starts {
    start <= @bytes.size and is_list(@bytes[start..], @widths, @entries[index])
  }

pub spec fn Widths.has_room_for(self, entry: Entry) -> Bool {
  entry.count < 1 << @count and entry.id < 1 << @id and entry.column < 1 << @column
}

pub spec fn is_largest_first(entries: [Entry]) -> Bool {
  every later in 0..entries.size {
    every earlier in 0..later { entries[earlier].count >= entries[later].count }
  }
}

pub fn Widths.new(largest_count: Size, reason_count: Size, columns: Size) -> Widths {
  claim every entry: Entry {
    if entry.count <= largest_count and entry.id < reason_count and entry.column < columns {
      result.has_room_for(entry)
    }
  }

  Widths {
    count: largest_count.bit_width(),
    id: max(reason_count - 1, 0).bit_width(),
    column: max(columns - 1, 0).bit_width(),
  }
}

pub fn Packed.new(entries: [Entry], widths: Widths) -> Packed {
  proved require every entry in entries { widths.has_room_for(entry) }
  claim result.entries == entries and result.widths == widths

  size = (entries.size * widths.total() + widths.count).ceil_div(8)
  var bytes = List<u8>.filled(size + bits.spare_bytes, 0), packer = Packer.new()
  for done, entry in entries {
    invariant packer.position() == done * widths.total() and bytes.size == size + bits.spare_bytes
    invariant packer.follows(bytes)
    invariant every k in 0..done { has_entry(bytes, widths, k * widths.total(), entries[k]) }

    prove every k in 0..done { (k + 1) * widths.total() <= done * widths.total() }
    push_entry(edit packer, edit bytes, widths, entry)
  }

  prove every k in 0..entries.size { (k + 1) * widths.total() <= entries.size * widths.total() }
  packer.push(edit bytes, 0, widths.count)
  spec whole = bytes
  bytes.truncate(size)
  prove bits.same_fields(bytes, whole, 8 * size) by { bits.start_has_same_fields(bytes, whole) }
  Packed { widths, bytes, entries: proof_only(entries) }
}

pub fn Lists.new(lists: [Packed], widths: Widths) -> Lists {
  proved require every list in lists { list.widths == widths }
  claim result.entries == lists.map(list => list.entries)

  var starts = List<Size>(), bytes = List<u8>()
  starts.reserve_exact(lists.size)
  for done, list in lists {
    invariant starts.size == done
      and every k in 0..done { appears_at(bytes, lists[k].bytes, starts[k]) }

    starts.push(bytes.size)
    bytes.extend(list.bytes)
  }

  bytes.grow_by(bits.spare_bytes, 0)
  bytes.shrink_to_fit()
  prove every k, list in lists {
    starts[k] <= bytes.size and is_list(bytes[starts[k]..], widths, list.entries)
  } by {
    prove appears_at(bytes, list.bytes, starts[k])
    copy_keeps_list(list.bytes, bytes[starts[k]..], widths, list.entries)
  }

  Lists { widths, starts, bytes, entries: proof_only(lists.map(list => list.entries)) }
}

pub inline fn Lists.get(self, index: Size) -> Listing {
  claim index < @entries.size and result.entries == @entries[index]

  start = @starts[index]
  Listing { bytes: @bytes[start..], widths: @widths, entries: proof_only(@entries[index]) }
}

// Starts to fetch the first entries of a list.
pub inline fn Lists.prefetch(self, index: Size) {
  if @starts.get(index) is some(start) {
    @bytes.prefetch(start)
    @bytes.prefetch(start + 32)
  }
}

pub fn Lists.size_in_bytes(self) -> Int { 8 * @starts.size + @bytes.size }

// Returns an entry if its count is above the cutoff. The one before it has to have been.
pub inline fn Listing.entry_above(self, index: Int, cutoff: Size) -> Entry? {
  proved require 0 <= index <= @entries.size
  claim if index < @entries.size and @entries[index].count > cutoff {
    result == @entries[index]
  } else {
    result is none
  }

  at = index * @widths.total()
  count = bits.number_at(@bytes, at, @widths.count)
  if count <= cutoff { return none }

  (id, column) = @read_candidate(at)
  Entry { id, column, count }
}

// Returns the id and the column of an entry that's known to be there.
pub inline fn Listing.candidate(self, index: Int) -> (Id, Column) {
  proved require 0 <= index < @entries.size
  claim result == (@entries[index].id, @entries[index].column)

  @read_candidate(index * @widths.total())
}

pub fn Listing.entries_above(self, cutoff: Size) -> List<Entry> {
  var entries = List<Entry>()
  while @entry_above(entries.size, cutoff) is some(entry) {
    spec left = @entries.size - entries.size

    invariant left >= 0
    decreases left

    entries.push(entry)
  }

  entries
}

inline fn Listing.read_candidate(self, at: Int) -> (Id, Column) {
  id = bits.number_at(@bytes, at + @widths.count, @widths.id)
  column = bits.number_at(@bytes, at + @widths.count + @widths.id, @widths.column)
  (Id(id), Column(column))
}

inline fn push_entry(edit packer: Packer, edit bytes: [u8], widths: Widths, entry: Entry) {
  spec start = (old packer).position()
  spec is_sound = (old packer).follows(old bytes) and widths.has_room_for(entry)

  claim packer.position() == start + widths.total()
  claim if is_sound {
    packer.follows(bytes) and has_entry(bytes, widths, start, entry)
  }

  claim if is_sound { bits.same_fields(bytes, old bytes, start) }

  packer.push(edit bytes, u64(entry.count), widths.count)
  packer.push(edit bytes, entry.id, widths.id)
  packer.push(edit bytes, entry.column, widths.column)
}

spec fn is_list(bytes: [u8], widths: Widths, entries: [Entry]) -> Bool {
  opaque

  entries.size * widths.total() + widths.count <= 8 * bytes.size
    and (every index, entry in entries { has_entry(bytes, widths, index * widths.total(), entry) })
    and field(bytes, entries.size * widths.total(), widths.count) == 0
}

spec fn has_entry(bytes: [u8], widths: Widths, at: Int, entry: Entry) -> Bool {
  field(bytes, at, widths.count) == entry.count
    and field(bytes, at + widths.count, widths.id) == entry.id
    and field(bytes, at + widths.count + widths.id, widths.column) == entry.column
}

inline fn Widths.total(self) -> Int { @count + @id + @column }

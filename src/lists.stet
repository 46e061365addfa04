// A block's list of candidates, packed. Each entry is a count, an id and a column, in just the bits
// that they could need. The largest counts come first.

part proofs/lists

import ./alphabet { Id }
import ./bits { Packer, field }
import ./bytes_per
import ./footprint
import ./limits { Count, ReasonCount }
import ./plan { Column }

// `count` is for the whole block.
pub data Entry { id: Id, column: Column, count: Size }

pub type Widths { count: bits.Width, id: NarrowWidth, column: NarrowWidth }
type NarrowWidth = Int where 0 <= it <= 32

// `bytes` starts with the list, and has spare bytes after it. `entries` is what has been packed.
pub type Listing {
  pub readonly size: Count,
  bytes: [u8],
  widths: Widths,
  pub readonly entries: ProofOnly<List<Entry>>,
}
  claim @size == @entries.size and is_list(@bytes, @widths, @entries, bits.spare_bytes)

pub type Packed {
  pub readonly widths: Widths,
  size: Count,
  bytes: List<u8>,
  pub readonly entries: ProofOnly<List<Entry>>,
}
  claim @size == @entries.size and is_list(@bytes, @widths, @entries, 0)

// Lists that are kept end to end.
pub type Lists {
  widths: Widths,
  places: List<Place>,
  bytes: List<u8>,
  pub readonly entries: ProofOnly<List<List<Entry>>>,
}
  claim @places.size == @entries.size
    and every index, place in @places { place.has_list(@bytes, @widths, @entries[index]) }

// A list is at the byte `start`, and has `size` entries.
type Place { start: Size, size: Count }

pub spec fn Widths.has_room_for(self, entry: Entry) -> Bool {
  entry.count < 1 << @count and entry.id < 1 << @id and entry.column < 1 << @column
}

pub spec fn is_largest_first(entries: [Entry]) -> Bool {
  every later in 0..entries.size {
    every earlier in 0..later { entries[earlier].count >= entries[later].count }
  }
}

pub fn Widths.new(largest_count: Count, reason_count: ReasonCount, columns: ReasonCount) -> Widths {
  claim every entry: Entry {
    if entry.count <= largest_count and entry.id < reason_count and entry.column < columns {
      result.has_room_for(entry)
    }
  }

  Widths {
    count: largest_count.bit_width(),
    id: max(reason_count - 1, 0).bit_width(),
    column: max(columns - 1, 0).bit_width(),
  }
}

pub fn Packed.new(entries: [Entry], widths: Widths) -> Packed {
  proved require every entry in entries { widths.has_room_for(entry) }
  claim result.entries == entries and result.widths == widths

  size = (entries.size * widths.total()).ceil_div(8)
  var bytes = List<u8>.filled(size + bits.spare_bytes, 0), packer = Packer.new()
  for done, entry in entries {
    invariant packer.position() == done * widths.total() and bytes.size == size + bits.spare_bytes
    invariant every k in 0..done { has_entry(bytes, widths, k * widths.total(), entries[k]) }

    push_entry(edit packer, edit bytes, widths, entry)
  }

  spec whole = bytes
  bytes.truncate(size)
  prove bits.same_fields(bytes, whole, 8 * size) by { bits.start_has_same_fields(bytes, whole) }
  Packed { widths, size: entries.size, bytes, entries: proof_only(entries) }
}

pub fn Lists.new(lists: [Packed], widths: Widths) -> Lists {
  proved require every list in lists { list.widths == widths }
  claim result.entries == lists.map(list => list.entries)

  var places = List<Place>(), bytes = List<u8>()
  places.reserve_exact(lists.size)
  for done, list in lists {
    invariant places.size == done
    invariant every k in 0..done {
      places[k].size == lists[k].size and appears_at(bytes, lists[k].bytes, places[k].start)
    }

    places.push(Place { start: bytes.size, size: list.size })
    bytes.extend(list.bytes)
  }

  bytes.grow_by(bits.spare_bytes, 0)
  bytes.shrink_to_fit()
  prove every k, list in lists { places[k].has_list(bytes, widths, list.entries) } by {
    copy_keeps_list(list.bytes, bytes[places[k].start..], widths, list.entries)
  }

  Lists { widths, places, bytes, entries: proof_only(lists.map(list => list.entries)) }
}

pub inline fn Lists.get(self, index: Size) -> Listing {
  claim index < @entries.size and result.entries == @entries[index]

  Place { start, size } = @places[index]
  Listing { size, bytes: @bytes[start..], widths: @widths, entries: proof_only(@entries[index]) }
}

// Starts to fetch the first entries of a list.
pub inline fn Lists.prefetch(self, index: Size) {
  if @places.get(index) is some(place) {
    @bytes.prefetch(place.start)
    @bytes.prefetch(place.start + 32)
  }
}

pub fn Lists.size_in_bytes(self) -> Int {
  footprint.of_pushed_list(@places.size, bytes_per.list_place)
    + footprint.of_list(@bytes.size, bytes_per.byte)
}

// Returns an entry if it's there, and its count is above the cutoff.
pub inline fn Listing.entry_above(self, index: Size, cutoff: Size) -> Entry? {
  claim if index < @size and @entries[index].count > cutoff {
    result == @entries[index]
  } else {
    result is none
  }

  if index >= @size { return none }

  count = bits.number_at(@bytes, index * @widths.total(), @widths.count)
  if count <= cutoff { return none }

  (id, column) = @candidate(index)
  Entry { id, column, count }
}

// Returns the id and the column of an entry that's known to be there.
pub inline fn Listing.candidate(self, index: Size) -> (Id, Column) {
  proved require index < @size
  claim result == (@entries[index].id, @entries[index].column)

  at = index * @widths.total() + @widths.count
  (
    Id(bits.number_at(@bytes, at, @widths.id)),
    Column(bits.number_at(@bytes, at + @widths.id, @widths.column)),
  )
}

inline fn push_entry(edit packer: Packer, edit bytes: [u8], widths: Widths, entry: Entry) {
  spec start = (old packer).position()
  spec is_sound = (old packer).follows(old bytes) and widths.has_room_for(entry)

  proved require (packer.position() + widths.total()) / 8 + bits.spare_bytes <= bytes.size
  claim packer.position() == start + widths.total()
  claim if is_sound {
    packer.follows(bytes) and has_entry(bytes, widths, start, entry)
  }

  claim if is_sound { bits.same_fields(bytes, old bytes, start) }

  packer.push(edit bytes, u64(entry.count), widths.count)
  packer.push(edit bytes, entry.id, widths.id)
  packer.push(edit bytes, entry.column, widths.column)
}

// Whether some bytes start with the list of these entries, and have so many spare ones after it.
spec fn is_list(bytes: [u8], widths: Widths, entries: [Entry], spare: Int) -> Bool {
  opaque

  entries.size * widths.total() <= 8 * (bytes.size - spare)
    and every index, entry in entries { has_entry(bytes, widths, index * widths.total(), entry) }
}

spec fn Place.has_list(self, bytes: [u8], widths: Widths, entries: [Entry]) -> Bool {
  @start <= bytes.size
    and @size == entries.size
    and is_list(bytes[@start..], widths, entries, bits.spare_bytes)
}

spec fn has_entry(bytes: [u8], widths: Widths, at: Int, entry: Entry) -> Bool {
  field(bytes, at, widths.count) == entry.count
    and field(bytes, at + widths.count, widths.id) == entry.id
    and field(bytes, at + widths.count + widths.id, widths.column) == entry.column
}

inline fn Widths.total(self) -> Int { @count + @id + @column }

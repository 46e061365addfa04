import ./bytes_per

// Returns the entries that a query reads, which end at the first that isn't above the cutoff.
pub fn entries_above(listing: Listing, cutoff: Size) -> List<Entry> {
  var entries = List<Entry>()
  for index in 0..listing.size { entries.push(listing.entry_above(index, cutoff) else break) }
  entries
}

test "a list is read as far as its counts are above the cutoff" (
  drawn: List<(u32, u32, u32)>,
  cutoff: u8,
) {
  entries = drawn
    .map(((id, column, count)) => Entry { id, column, count: 1 + Int(count) })
    .sorted_by(entry => -entry.count)
  widths = Widths.new(
    entries.first()?.count else 0,
    1 + Int(entries.map(entry => entry.id).max() else 0),
    1 + Int(entries.map(entry => entry.column).max() else 0),
  )

  // What follows a list may be anything.
  bytes = Packed.new(entries, widths).bytes + List.filled(bits.spare_bytes, u8(255))
  listing = Listing { size: entries.size, bytes, widths, entries: proof_only(entries) }
  for bar in [0, Int(cutoff)] {
    expect entries_above(listing, bar) == entries.filter(entry => entry.count > bar)
  }
}

test "the estimate has the size of a list's place" {
  expect bytes_per.list_place == bytes_per.measured<Place>()
}

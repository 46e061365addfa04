// The lemmas for lists.stet.

part of lists

// A list reads the same whatever follows it.
pub proof fn holds_when_followed(list: Listing, longer: Listing, entries: [Entry]) {
  require list.holds(entries), list.bytes.is_prefix_of(longer.bytes), list.widths == longer.widths
  claim longer.holds(entries)

  bits.start_has_same_fields(list.bytes, longer.bytes)
  prove every k in 0..entries.size {
    (k + 1) * list.widths.total() <= entries.size * list.widths.total()
  }
}

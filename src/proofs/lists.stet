// The lemmas for lists.stet.

part of lists

// A list reads the same whatever follows it.
proof fn copy_keeps_list(list: [u8], bytes: [u8], widths: Widths, entries: [Entry]) {
  require is_list(list, widths, entries, 0),
    list.is_prefix_of(bytes),
    list.size + bits.spare_bytes <= bytes.size
  claim is_list(bytes, widths, entries, bits.spare_bytes)

  bits.start_has_same_fields(list, bytes)
  prove every k in 0..entries.size { (k + 1) * widths.total() <= entries.size * widths.total() }
}

proof fn has_entry_at(list: Listing, index: Int) {
  spec total = list.widths.total()

  require 0 <= index < list.size

  claim has_entry(list.bytes, list.widths, index * total, list.entries[index])
  claim index * total + total <= 8 * (list.bytes.size - bits.spare_bytes)

  prove (index + 1) * total <= list.size * total
}

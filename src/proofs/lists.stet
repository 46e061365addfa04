// The lemmas for lists.stet.

part of lists

// A list reads the same whatever follows it.
proof fn copy_keeps_list(list: [u8], bytes: [u8], widths: Widths, entries: [Entry]) {
  require is_list(list, widths, entries), list.is_prefix_of(bytes)
  claim is_list(bytes, widths, entries)

  bits.start_has_same_fields(list, bytes)
  prove every k in 0..entries.size { (k + 1) * widths.total() <= entries.size * widths.total() }
}

// The lemmas for lists.stet.

part of lists

// A list reads the same whatever follows it.
proof fn copy_keeps_list(list: [u8], bytes: [u8], widths: Widths, entries: [Entry]) {
  require is_list(list, widths, entries, 0),
    list.is_prefix_of(bytes),
    list.size + bits.spare_bytes <= bytes.size
  claim is_list(bytes, widths, entries, bits.spare_bytes)

  bits.start_has_same_fields(list, bytes)
}

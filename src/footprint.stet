// How much memory a list or a map holds in a native program, apart from its place in its owner.
//
// A package can't ask Stet, so this follows its allocator, and bytes_per.stet has the sizes of the
// items. measure/sizes.stet checks the estimates against what's really held.

import ./bytes_per

// This is for a record that has no owner, such as a log.
pub fn of_record(size: Size) -> Int { size.round_up(16) }

// This is for a list that was made at its size. Even that has room for a few small items.
pub fn of_list(items: Size, item_size: Size) -> Int {
  if items == 0 { return 0 }

  bytes = max(items * item_size, min(4 * item_size, 64))
  match bytes {
    1..=256 => bytes.round_up(16)
    257..=640 => bytes.round_up(64)
    641..=768 => 768
    769..=1024 => 1024
    1025..=1344 => 1344
    1345..=2048 => 2048
    2049..=4096 => bytes.round_up(512)
    4097..=8192 => bytes.round_up(1024)
    8193..=16_384 => bytes.round_up(2048)
    else => bytes.round_up(4096)
  }
}

// A list whose items were pushed may have room for as many again, or for four.
pub fn of_pushed_list(items: Size, item_size: Size) -> Int {
  if items == 0 { 0 } else { of_list(max(2 * items, 4), item_size) }
}

// This is for a map from one u32 to another. It has a list of its entries, and a table that's
// sparser while it's small.
pub fn of_map(entries: Size) -> Int {
  table_size = 1 << max(entries - 1, 0).bit_width()
  table_bytes_per_entry = if entries <= 16_384 { 16 } else { 8 }
  of_list(entries, bytes_per.map_entry) + of_list(table_size, table_bytes_per_entry)
}

// How much memory a list or a map holds in a native program, apart from its place in its owner.
//
// A package can't ask Stet, so this follows its allocator, and each `size_in_bytes` gives the sizes
// of its own records. measure/sizes.stet checks them all against what's really held.

// This is for a list that was made at its size. Even that has room for a few small items.
pub fn of_list(items: Size, item_size: Size) -> Int {
  if items == 0 { return 0 }

  bytes = max(items * item_size, min(4 * item_size, 64))
  match bytes {
    1..=256 => bytes.round_up(16)
    257..=640 => bytes.round_up(64)
    641..=768 => 768
    769..=1024 => 1024
    1025..=1344 => 1344
    1345..=2048 => 2048
    2049..=4096 => bytes.round_up(512)
    4097..=8192 => bytes.round_up(1024)
    8193..=16_384 => bytes.round_up(2048)
    else => bytes.round_up(4096)
  }
}

// A list whose items were pushed may have room for as many again, or for four.
pub fn of_pushed_list(items: Size, item_size: Size) -> Int {
  if items == 0 { 0 } else { of_list(max(2 * items, 4), item_size) }
}

// This is for a map from one u32 to another. It has a list of its entries, and a table that's
// sparser while it's small.
pub fn of_map(entries: Size) -> Int {
  table_size = 1 << max(entries - 1, 0).bit_width()
  of_list(entries, 16) + of_list(table_size, if entries <= 16_384 { 16 } else { 8 })
}

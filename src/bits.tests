type PushedWidth = Int where 0 <= it <= 56

test "numbers of any widths read back as they were pushed" (items: List<(u64, PushedWidth)>) {
  var bytes = List<u8>.filled(14 * items.size + spare_bytes, 0), packer = Packer.new()
  var pushed = List<(Size, Width, Int)>(), size = 0
  for (bits, width) in items {
    // Generated numbers are mostly small, so their inverses are there to fill the high bits.
    for number in [bits, ~bits].map(each_bits => each_bits % (u64(1) << width)) {
      pushed.push((size, width, Int(number)))
      packer.push(edit bytes, number, width)
      size += width
    }
  }

  for (at, width, number) in pushed { expect number_at(bytes, at, width) == number }
}

test "numbers of any widths read back as they were pushed" (items: List<(u64, Width)>) {
  var packed = Packed.new(), pushed = List<(Size, Width, Int)>()
  for (bits, width) in items {
    // Generated numbers are mostly small, so their inverses are there to fill the high bits.
    for number in [bits, ~bits].map(each_bits => Int(each_bits % (u64(1) << width))) {
      pushed.push((packed.size, width, number))
      packed.push(number, width)
    }
  }

  for (at, width, number) in pushed { expect packed.read(at, width) == number }
}

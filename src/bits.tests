type PushedWidth = Int where 0 <= it <= 56

test "numbers of any widths read back as they were pushed" (items: List<(u64, PushedWidth)>) {
  var bytes = List<u8>.filled(14 * items.size + spare_bytes, 0), packer = Packer.new()
  var pushed = List<(Size, Width, Int)>(), size = 0
  for (bits, width) in items {
    // Generated numbers are mostly small, so their inverses are there to fill the high bits.
    for number in [bits, ~bits].map(each_bits => each_bits % (u64(1) << width)) {
      pushed.push((size, width, Int(number)))
      packer.push(edit bytes, number, width)
      size += width
    }
  }

  for (at, width, number) in pushed { expect number_at(bytes, at, width) == number }
}

test "each 0 of a row is found, with the 1s that follow it" (words: [u64; 4], flips: [Bool; 4]) {
  var row = [u8(0); 32]
  for k, word in words {
    row.store_le64(8 * k, if flips[k] { ~word } else { word })
  }

  row[0] &= 0xfe
  var earlier = 0
  for at in 0..256 {
    if is_one(row, at) { continue }
    expect find_zero(row, earlier) == at
    earlier += 1

    var ones = 0
    while is_one(row, at + 1 + ones) { ones += 1 }
    expect ones_after(row, at) == min(ones, 63)
  }
}

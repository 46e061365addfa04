test "each chunk's piece is kept in order, over any number of rounds" {
  size = each(0, 1, 3, 3 * pieces_per_round, 3 * pieces_per_round + 1, 2000)
  var items = List.filled(size, -1)
  made = made_for(edit items, 3, 2 * size, (number, edit chunk) => {
    chunk.fill(number)
    List.filled(number % 5, u8.wrap(number))
  })

  expect items == List.filled_by(size, i => i / 3)
  expect made.starts.size == size.ceil_div(3) + 1 and made.starts.last() == made.bytes.size
  for number in 0..size.ceil_div(3) {
    expect made.bytes[made.starts[number]..made.starts[number + 1]]
      == List.filled(number % 5, u8.wrap(number))
  }
}

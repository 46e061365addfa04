test "each chunk's piece is kept in order, over any number of rounds" {
  size = each(0, 1, 3, 3 * pieces_per_round, 3 * pieces_per_round + 1, 2000)
  var items = List.filled(size, -1), kept = Pieces.new(), starts = List<Size>()
  for first in 0..size.ceil_div(3) by pieces_per_round {
    count = min(size.ceil_div(3) - first, pieces_per_round)
    made = map_chunks(edit items, 3, first, count, (k, edit chunk) => {
      number = first + k
      chunk.fill(number)
      List.filled(number % 5, u8.wrap(number))
    })

    starts.append(kept.add(made.map(piece => piece[..])))
  }

  bytes = kept.finish()
  expect items == List.filled_by(size, i => i / 3)
  expect starts.size == size.ceil_div(3)
  starts.push(bytes.size)
  for number in 0..size.ceil_div(3) {
    expect bytes[starts[number]..starts[number + 1]] == List.filled(number % 5, u8.wrap(number))
  }
}

// Makes pieces of unknown sizes on all cores, and keeps them end to end in one list.
//
// One long list gets huge pages from the system, and many short ones don't. That saves a query from
// waiting for the page tables as well as for its data.

import parallel

// Pieces are moved to the list this many at a time, so that their own memory is used again.
const pieces_per_round = 256

// Piece k is the bytes from `starts[k]` up to `starts[k + 1]`.
pub data Pieces { bytes: List<u8>, starts: List<Size> }

// Makes a piece for each chunk of `items`, by calling `make` with the chunk's number. It may fill
// in the chunk too. `most_bytes` has to be enough for all the pieces, and what's left of it is
// never touched.
pub inline fn made_for<T: Plain, E>(
  edit items: [T],
  chunk_size: Size,
  most_bytes: Size,
  make: pure fn(Int, edit [T]) -> List<u8> fails E,
) -> Pieces fails E {
  require chunk_size >= 1

  var bytes = List<u8>.filled(most_bytes, 0), starts: List<Size> = [0]
  count = items.size.ceil_div(chunk_size)
  for first in 0..count by pieces_per_round {
    end = min(first + pieces_per_round, count)
    bounds = List.filled_by(end - first + 1, k => min((first + k) * chunk_size, items.size))
    made = parallel.map_parts(edit items, bounds, (k, edit chunk) => make(first + k, edit chunk))
    for k, piece in made { starts.push(starts[first + k] + piece.size) }
    parallel.parts(
      edit bytes,
      starts[first..].map(at => Int(at)),
      (k, edit room) => room.copy_from(made[k]),
    )
  }

  bytes.truncate(starts[count])
  bytes.shrink_to_fit()
  Pieces { bytes, starts }
}

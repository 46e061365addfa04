// Pieces of bytes that were made on several cores, and are kept end to end in one list.
//
// One long list gets huge pages from the system, and many short ones don't. That saves a query from
// waiting for the page tables as well as for its data.

import parallel

// Pieces are best made this many at a time, so that their own memory is used again.
pub const pieces_per_round = 256

pub type Pieces { bytes: List<u8>, size: Size } where size <= bytes.size

pub spec fn Pieces.contents(self) -> [u8] { @bytes[..@size] }

// `most_bytes` should be enough for all the pieces, or else they're moved. What's left of it is
// never touched, and so takes no memory.
pub fn Pieces.new(most_bytes: Size) -> Pieces {
  Pieces { bytes: List.filled(most_bytes, 0), size: 0 }
}

// Adds the pieces in order, and returns where each starts.
pub fn Pieces.add(edit self, pieces: [[u8]]) -> List<Size> {
  claim (old self).contents().is_prefix_of(@contents())
  claim result.size == pieces.size
  claim every k, piece in pieces { appears_at(@contents(), piece, result[k]) }

  var bounds: List<Size> = [@size]
  for done, piece in pieces {
    invariant bounds.size == done + 1 and bounds[0] == old @size and bounds[done] == @size
    invariant every k in 0..done {
      old @size <= bounds[k]
        and bounds[k + 1] == bounds[k] + pieces[k].size
        and bounds[k + 1] <= @size
    }

    @bytes.grow_to(@size + piece.size, 0)
    @size += piece.size
    bounds.push(@size)
  }

  parallel.parts(edit @bytes, bounds, (k, edit room) => room.copy_from(pieces[k]))
  bounds.truncate(pieces.size)
  bounds
}

pub fn Pieces.finish(take self) -> List<u8> {
  claim result == @contents()

  Pieces { bytes: all, size } = take self
  var bytes = take all
  bytes.truncate(size)
  bytes.shrink_to_fit()
  bytes
}

// The chunk with this number, which is short or empty if the items run out.
pub spec fn chunk_of<T: Exact>(items: [T], number: Int, size: Int) -> [T] {
  start = max(min(number * size, items.size), 0)
  items[start..max(min((number + 1) * size, items.size), start)]
}

// Calls `make` on all cores for `count` chunks from chunk `first` on, with each one's place among
// those.
pub inline fn map_chunks<T: Plain, U: Owned>(
  edit items: [T],
  chunk_size: Size,
  first: Size,
  count: Size,
  make: pure fn(Int, edit [T]) -> U,
) -> List<U> {
  bounds = List.filled_by(count + 1, k => min((first + k) * chunk_size, items.size))
  parallel.map_parts(edit items, bounds, (k, edit chunk) => make(k, edit chunk))
}

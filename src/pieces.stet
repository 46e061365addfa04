// Pieces of bytes that were made on several cores, and are kept end to end in one list.
//
// One long list gets huge pages from the system, and many short ones don't. That saves a query from
// waiting for the page tables as well as for its data.

import parallel

// Pieces are best made this many at a time, so that their own memory is used again.
pub const pieces_per_round = 256

// Neither a segment's row nor a chapter's tails can take more bytes, so their sum fits in a Size.
pub const largest_piece = 1 << 18

// Each round's pieces wait in a list of their own, until the size of the whole is known. No room is
// set aside for that beforehand, since a memory limit counts even what's never touched.
pub type Pieces {
  rounds: List<List<u8>>,
  bounds: List<Size>,
  pub readonly contents: ProofOnly<List<u8>>,
} where bounds.size == rounds.size + 1
  claim are_joined(@contents, @bounds, @rounds.map(round => round[..]))

pub fn Pieces.new() -> Pieces {
  claim result.contents.is_empty()

  Pieces { rounds: [], bounds: [0], contents: proof_only([]) }
}

// Adds a round of pieces in order, and returns where each starts.
pub fn Pieces.add(edit self, pieces: [[u8]]) -> List<Size> {
  spec most = (old @contents).size + pieces.size * largest_piece

  proved require most <= 1 << 56 and every piece in pieces { piece.size <= largest_piece }
  claim (old @contents).is_prefix_of(@contents) and @contents.size <= most
  claim result.size == pieces.size
  claim every k, piece in pieces { appears_at(@contents, piece, result[k]) }

  var bounds: List<Size> = [0]
  for done, piece in pieces {
    invariant are_bounds(bounds, pieces[..done]) and bounds[done] <= done * largest_piece

    bounds.push(bounds[done] + piece.size)
  }

  (start, round) = (@bounds[@rounds.size], joined(pieces, bounds))
  @contents = proof_only(@contents + round)
  @bounds.push(start + round.size)
  @rounds.push(round)
  List.filled_by(pieces.size, k => start + bounds[k])
}

pub fn Pieces.finish(take self) -> List<u8> {
  claim result == @contents

  Pieces { rounds: all, bounds, contents } = take self
  var rounds = take all

  // A short log has one round, which needn't be copied.
  if rounds.size == 1 { return rounds.remove(0) }

  pieces = rounds.map(round => round[..])
  bytes = joined(pieces, bounds)
  proof join_one_way(bytes, contents, bounds, pieces, pieces.size)
  bytes
}

// The chunk with this number, which is short or empty if the items run out.
pub spec fn chunk_of<T: Exact>(items: [T], number: Int, size: Int) -> [T] {
  start = max(min(number * size, items.size), 0)
  items[start..max(min((number + 1) * size, items.size), start)]
}

// Calls `make` on all cores for `count` chunks from chunk `first` on, with each one's place among
// those.
pub inline fn map_chunks<T: Plain, U: Owned>(
  edit items: [T],
  chunk_size: Size,
  first: Size,
  count: Size,
  make: pure fn(Int, edit [T]) -> U,
) -> List<U> {
  bounds = List.filled_by(count + 1, k => min((first + k) * chunk_size, items.size))
  parallel.map_parts(edit items, bounds, (k, edit chunk) => make(k, edit chunk))
}

// Copies pieces end to end, on all cores.
fn joined(pieces: [[u8]], bounds: [Size]) -> List<u8> {
  proved require are_bounds(bounds, pieces)
  claim are_joined(result, bounds, pieces)

  var bytes = List<u8>.filled(bounds[pieces.size], 0)
  parallel.parts(edit bytes, bounds, (k, edit room) => room.copy_from(pieces[k]))
  bytes
}

// Whether these are where each piece starts, and then where the last ends.
spec fn are_bounds(bounds: [Size], pieces: [[u8]]) -> Bool {
  bounds.size == pieces.size + 1 and bounds[0] == 0 and every k, piece in pieces {
    bounds[k] + piece.size == bounds[k + 1] <= bounds[pieces.size]
  }
}

spec fn are_joined(bytes: [u8], bounds: [Size], pieces: [[u8]]) -> Bool {
  are_bounds(bounds, pieces)
    and bytes.size == bounds[pieces.size]
    and every k, piece in pieces { appears_at(bytes, piece, bounds[k]) }
}

proof fn join_one_way(bytes: [u8], other: [u8], bounds: [Size], pieces: [[u8]], count: Int) {
  require are_joined(bytes, bounds, pieces), are_joined(other, bounds, pieces)
  require 0 <= count <= pieces.size
  claim bytes[..bounds[count]] == other[..bounds[count]]
  decreases count

  if count > 0 { join_one_way(bytes, other, bounds, pieces, count - 1) }
}

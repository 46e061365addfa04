// A first, generous choice of each block's candidates. Only these are then counted exactly.
//
// Each lowest tile reports the calls that a reason has above a small allowance. A reason can't have
// more in a block than its reported calls and the allowances of the block's tiles.

part proofs/nominees

import parallel
import ./alphabet { Id }
import ./blocks { TileBits, listing_limit }
import ./sequence { Found, Sequence, times_listed }
import ./share { Share }

// The calls above the allowances, for each reason that has any, in order of id.
type Excesses = List<Found>

// Whether these are the nominees of each block of a level: all that are above its cutoff, and none
// twice.
pub spec fn are_level(by_block: [List<Id>], log: Sequence, tile_size: Int, cutoff: Int) -> Bool {
  opaque

  covers(by_block.size, tile_size, log.calls) and every index, ids in by_block {
    are_nominees(ids, log, index * tile_size, (index + 2) * tile_size, cutoff)
  }
}

pub spec fn are_nominees(ids: [Id], log: Sequence, from: Int, to: Int, cutoff: Int) -> Bool {
  every id: Id {
    Int(log.calls_for(id, from, to) > cutoff) <= ids.count_of(id) <= Int(id < log.reasons.size)
  }
}

// Whether there are just enough tiles for so many calls.
pub spec fn covers(tiles: Int, tile_size: Int, calls: Int) -> Bool {
  (tiles - 1) * tile_size < calls <= tiles * tile_size
}

// Returns the nominees of each block of each level, with the likeliest first. The top level's first
// block holds the whole log.
pub fn of_each_block(
  log: Sequence,
  smallest_share: Share,
  tile_bits: TileBits,
) -> List<List<List<Id>>> {
  claim 0 < result.size <= 56 - tile_bits and log.calls <= 1 << (tile_bits + result.size)
  claim every level, by_block in result {
    are_level(
      by_block,
      log,
      1 << (tile_bits + level),
      listing_limit(1 << (tile_bits + level), smallest_share),
    )
  }

  // A block's allowances come to half of its cutoff at most.
  var tile_size: Size = 1 << tile_bits
  var allowance: Size = smallest_share.cutoff(tile_size / 2) / 4
  var tiles = lowest_tiles(log, tile_size, allowance), levels = List<List<List<Id>>>()
  loop {
    invariant allowance <= tile_size
      and tile_bits + levels.size <= 55
      and tile_size == 1 << (tile_bits + levels.size)
    invariant are_tiles(tiles, log, tile_size, 1, allowance)
      and is_small(allowance, tile_size, smallest_share)

    decreases 55 - levels.size

    proof allowances_fit(allowance, tile_size, smallest_share)
    pairs = paired(tiles, log, tile_size, allowance)
    allowance *= 2
    levels.push(
      nominated(pairs, log, tile_size, allowance, blocks.listing_cutoff(tile_size, smallest_share))
    )
    if 2 * tile_size >= log.calls { return levels }

    tiles = every_other(pairs, log, tile_size, allowance)
    tile_size *= 2
  }
}

fn lowest_tiles(log: Sequence, tile_size: Size, allowance: Size) -> List<Excesses> {
  require tile_size >= 1
  claim are_tiles(result, log, tile_size, 1, allowance)

  parallel.filled_by(log.calls.ceil_div(tile_size), tile => {
    excesses_in(log, tile * tile_size, (tile + 1) * tile_size, allowance)
  })
}

simd fn excesses_in(log: Sequence, from: Size, to: Int, allowance: Size) -> Excesses {
  require from <= min(to, log.calls)
  claim are_excesses(result, log, from, to, allowance)

  var found = log.search(from, min(to, log.calls), allowance)
  found.sort_by_int(one => one.id)
  proof sequence.stops_at_end(log, to)
  excesses = found.map(one => Found { id: one.id, count: one.count - allowance })
  proof answer_has_excesses(found, excesses, log, from, to, allowance)
  excesses
}

// Adds each tile's excesses to the next one's, which gives those of the blocks.
fn paired(tiles: [Excesses], _log: Sequence, _tile_size: Size, _allowance: Size) -> List<Excesses> {
  proved require are_tiles(tiles, _log, _tile_size, 1, _allowance)
  claim are_tiles(result, _log, _tile_size, 2, 2 * _allowance)

  prove every tile, excesses in tiles { is_by_id(excesses) and are_small(excesses) } by {
    excesses_are_small(excesses, _log, tile * _tile_size, (tile + 1) * _tile_size, _allowance)
  }

  pairs = parallel.filled_by(tiles.size, tile => added(tiles[tile], tiles.get(tile + 1) else []))
  prove every tile, pair in pairs {
    are_excesses(pair, _log, tile * _tile_size, (tile + 2) * _tile_size, 2 * _allowance)
  } by {
    if tile + 1 == tiles.size {
      has_none_after(_log, (tile + 1) * _tile_size, (tile + 2) * _tile_size, _allowance)
    }

    excesses_add_up(
      tiles[tile],
      tiles.get(tile + 1) else [],
      pair,
      _log,
      tile * _tile_size,
      (tile + 1) * _tile_size,
      (tile + 2) * _tile_size,
      _allowance,
    )
  }

  pairs
}

// Every other block is a tile of the level above.
fn every_other(
  take pairs: List<Excesses>,
  _log: Sequence,
  _tile_size: Size,
  _allowance: Size,
) -> List<Excesses> {
  proved require are_tiles(pairs, _log, _tile_size, 2, _allowance)
  claim are_tiles(result, _log, 2 * _tile_size, 1, _allowance)

  var tiles = List<Excesses>()
  for index, pair in take pairs {
    invariant tiles.size == (index + 1) / 2
      and every tile in 0..tiles.size { tiles[tile] == (old pairs)[2 * tile] }

    if index % 2 == 0 { tiles.push(pair) }
  }

  tiles
}

fn nominated(
  pairs: [Excesses],
  _log: Sequence,
  _tile_size: Size,
  allowance: Size,
  cutoff: Size,
) -> List<List<Id>> {
  proved require are_tiles(pairs, _log, _tile_size, 2, allowance) and allowance <= cutoff
  claim are_level(result, _log, _tile_size, cutoff)

  by_block = parallel.map(pairs, block => likeliest_first(block, cutoff - allowance))
  prove every index, ids in by_block {
    are_nominees(ids, _log, index * _tile_size, (index + 2) * _tile_size, cutoff)
  } by {
    prove are_excesses(pairs[index], _log, index * _tile_size, (index + 2) * _tile_size, allowance)
    prove is_by_id(pairs[index])
  }

  by_block
}

fn added(first: [Found], second: [Found]) -> Excesses {
  proved require is_by_id(first) and is_by_id(second) and are_small(first) and are_small(second)
  claim is_by_id(result)
  claim every id: Id {
    excess_of(result, id) == excess_of(first, id) + excess_of(second, id)
  }

  var sums = Excesses(), done = 0, next = 0
  sums.reserve(first.size + second.size)
  while done < first.size or next < second.size {
    invariant 0 <= done <= first.size and 0 <= next <= second.size
    invariant every id: Id {
      excess_of(sums, id) == excess_of(first[..done], id) + excess_of(second[..next], id)
    }

    invariant is_by_id(sums) and all_before(sums, first, done) and all_before(sums, second, next)

    decreases first.size + second.size - done - next

    if next == second.size or (done < first.size and first[done].id < second[next].id) {
      sums.push(first[done])
      done += 1
    } else if done == first.size or second[next].id < first[done].id {
      sums.push(second[next])
      next += 1
    } else {
      sums.push(Found { id: first[done].id, count: first[done].count + second[next].count })
      (done, next) = (done + 1, next + 1)
    }
  }

  sums
}

fn likeliest_first(block: [Found], needed: Int) -> List<Id> {
  claim if is_by_id(block) and needed >= 0 {
    every id: Id { result.count_of(id) == Int(excess_of(block, id) > needed) }
  }

  var likely = block.filter(one => one.count > needed)
  prove if is_by_id(block) and needed >= 0 {
    every id: Id {
      times_listed(likely, id) == Int(excess_of(block, id) > needed)
    }
  } by {
    prove every id: Id {
      times_listed(likely, id) == Int(excess_of(block, id) > needed)
    } by {
      keeps_those_above(block, id, needed)
    }
  }

  likely.sort_by_int(one => ~one.count)
  prove every id: Id {
    likely.map(one => one.id).count_of(id) == times_listed(likely, id)
  } by {
    sequence.ids_are_listed(likely, id)
  }

  likely.map(one => one.id)
}

spec fn excess_of(excesses: [Found], id: Id) -> Int {
  excesses.sum(one => if one.id == id { one.count } else { 0 })
}

spec fn are_small(excesses: [Found]) -> Bool {
  every one in excesses { 0 <= one.count <= 1 << 48 }
}

spec fn is_by_id(excesses: [Found]) -> Bool {
  every later in 0..excesses.size {
    every earlier in 0..later { excesses[earlier].id < excesses[later].id }
  }
}

spec fn all_before(sums: [Found], rest: [Found], next: Int) -> Bool {
  if 0 <= next < rest.size {
    every one in sums { one.id < rest[next].id }
  } else {
    true
  }
}

spec fn are_excesses(excesses: [Found], log: Sequence, from: Int, to: Int, allowance: Int) -> Bool {
  opaque

  is_by_id(excesses) and every id: Id {
    0
      <= excess_of(excesses, id)
      <= log.calls_for(id, from, to)
      <= allowance + excess_of(excesses, id)
  }
}

// Whether these are the excesses of the runs of `length` tiles that start at each tile.
spec fn are_tiles(
  tiles: [Excesses],
  log: Sequence,
  tile_size: Int,
  length: Int,
  allowance: Int,
) -> Bool {
  covers(tiles.size, tile_size, log.calls) and every tile, excesses in tiles {
    are_excesses(excesses, log, tile * tile_size, (tile + length) * tile_size, allowance)
  }
}

// Whether an allowance is at most an eighth of a tile's share.
spec fn is_small(allowance: Int, tile_size: Int, share: Share) -> Bool {
  8 * allowance * share.whole <= tile_size * share.part
}

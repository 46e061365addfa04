// A first, generous choice of each block's candidates. Only these are then counted exactly.
//
// Each lowest tile reports the calls that a reason has above a small allowance. A reason can't have
// more in a block than its reported calls and the allowances of the block's tiles.

import parallel
import ./alphabet { Id }
import ./blocks
import ./sequence { Sequence }
import ./share { Share }

// The calls above the allowances, for each reason that has any, in order of id.
type Excesses = List<(Id, Int)>

// Returns the nominees of each block of each level, with the likeliest first. They include every
// reason that's above the block's listing cutoff. The top level's first block holds the whole log.
pub fn of_each_block(
  log: Sequence,
  smallest_share: Share,
  lowest_tile_size: Size,
) -> List<List<List<Id>>> {
  require lowest_tile_size >= 1

  // A block's allowances come to half of its cutoff at most.
  var allowance = smallest_share.cutoff(lowest_tile_size / 2) / 4
  var tiles = parallel.filled_by(log.calls.ceil_div(lowest_tile_size), tile => {
    from = tile * lowest_tile_size
    excesses_in(log, from, min(from + lowest_tile_size, log.calls), allowance)
  })

  var levels = List<List<List<Id>>>(), tile_size = lowest_tile_size
  loop {
    allowance *= 2
    needed = blocks.listing_cutoff(tile_size, smallest_share) - allowance
    var pairs = parallel.filled_by(tiles.size, tile => {
      if tile + 1 < tiles.size { added(tiles[tile], tiles[tile + 1]) } else { tiles[tile] }
    })

    levels.push(parallel.map(pairs, block => likeliest_first(block, needed)))
    if 2 * tile_size >= log.calls { return levels }

    // Every other block is a tile of the level above.
    tiles = List.filled_by(pairs.size.ceil_div(2), tile => pairs[2 * tile].take())
    tile_size *= 2
  }
}

simd fn excesses_in(log: Sequence, from: Size, to: Size, allowance: Size) -> Excesses {
  var excesses = log.search(from, to, allowance).map(one => (one.id, one.count - allowance))
  excesses.sort_by_int(((id, _)) => id)
  excesses
}

fn added(first: [(Id, Int)], second: [(Id, Int)]) -> Excesses {
  var sums = Excesses(), next = 0
  sums.reserve(first.size + second.size)
  for (id, excess) in first {
    while next < second.size and second[next].0 < id {
      sums.push(second[next])
      next += 1
    }

    if next < second.size and second[next].0 == id {
      sums.push((id, excess + second[next].1))
      next += 1
    } else {
      sums.push((id, excess))
    }
  }

  sums.extend(second[next..])
  sums
}

fn likeliest_first(block: [(Id, Int)], needed: Int) -> List<Id> {
  var likely = block.filter(((_, excess)) => excess > needed)
  likely.sort_by_int(((_, excess)) => -excess)
  likely.map(((id, _)) => id)
}

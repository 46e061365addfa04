// For each block, the few reasons that could be above a supported share of a period inside it.

import ./blocks { Block }
import ./code { Code, Leaf, Reason }
import ./packed { Packed, Width }
import ./share { Share }

pub type Candidates { pub readonly lowest_tile_size: Size, leaf_width: Width, levels: List<Level> }

// Block i's list is the bits from `starts[i]` up to `starts[i + 1]`. Each entry is a reason's count
// in the block and then its leaf, and the largest counts come first.
type Level { cutoff: Size, count_width: Width, starts: List<Size>, entries: Packed }

// The count of each reason that has calls in a tile or a block.
type Histogram = List<(Leaf, Size)>

// Adds up one histogram at a time. `seen` has the leaves whose counts aren't 0.
type Counter { counts: List<Size>, seen: List<Leaf> }

// The log is read once, and only each level's latest tile is kept, in `latest`.
type Builder { lists: Candidates, latest: List<Histogram?>, counter: Counter }

// Returns a size for the lowest tiles that's at least 8 times the longest possible list, so that
// the lists stay smaller than the log however small the share is.
pub fn tile_size_for(smallest_share: Share, reason_count: Size) -> Size {
  var tile_size = 1024
  while tile_size < 8 * reason_count {
    decreases 8 * reason_count - tile_size

    most_listed = 2 * tile_size / (blocks.listing_cutoff(tile_size, smallest_share) + 1)
    if tile_size >= 8 * most_listed { break }
    tile_size *= 2
  }

  tile_size
}

pub fn Candidates.new(
  log: [Reason],
  code: Code,
  smallest_share: Share,
  lowest_tile_size: Size,
) -> Candidates {
  require lowest_tile_size >= 1

  // The top level's first block holds the whole log.
  var levels: List<Level> = [Level.new(lowest_tile_size, smallest_share)]
  var tile_size = lowest_tile_size
  while 2 * tile_size < log.size {
    tile_size *= 2
    levels.push(Level.new(tile_size, smallest_share))
  }

  var builder = Builder {
    latest: List.filled(levels.size, none),
    lists: Candidates { lowest_tile_size, leaf_width: code.reasons.size.bit_width(), levels },
    counter: Counter { counts: List.filled(code.reasons.size, 0), seen: [] },
  }

  for calls in log.chunks(lowest_tile_size) {
    for leaf in code.leaves_of(calls) { builder.counter.add(leaf, 1) }
    builder.add_tile(0, builder.counter.take_histogram())
  }

  builder.finish()
}

// Returns the listed reasons that have more than `cutoff` calls in the whole block. The others
// can't have that many in a part of it, so a larger share reads less of the list.
pub fn Candidates.above(self, block: Block, cutoff: Size) -> List<Leaf> {
  level = @levels[block.level]
  var leaves = List<Leaf>(), at = level.starts[block.index]
  while at < level.starts[block.index + 1] and level.entries.read(at, level.count_width) > cutoff {
    leaves.push(Leaf(level.entries.read(at + level.count_width, @leaf_width)))
    at += level.count_width + @leaf_width
  }

  leaves
}

pub fn Candidates.size_in_bytes(self) -> Int {
  @levels.sum(level => 8 * level.starts.size + level.entries.size_in_bytes())
}

fn Level.new(tile_size: Size, smallest_share: Share) -> Level {
  Level {
    cutoff: blocks.listing_cutoff(tile_size, smallest_share),
    count_width: (2 * tile_size).bit_width(),
    starts: [0],
    entries: Packed.new(),
  }
}

fn Level.add_list(edit self, block: [(Leaf, Size)], leaf_width: Width) {
  var listed = block.filter(((_, count)) => count > @cutoff)
  listed.sort_by_int(((_, count)) => -count)
  for (leaf, count) in listed {
    @entries.push(count, @count_width)
    @entries.push(leaf, leaf_width)
  }

  @starts.push(@entries.size)
}

// Takes a level's next tile, which completes the block that starts with the tile before. Every
// other block is also a tile of the level above.
fn Builder.add_tile(edit self, lowest_level: Size, take lowest_tile: Histogram) {
  var tile = lowest_tile
  for level in lowest_level..@latest.size {
    previous = @latest[level].take() else {
      @latest[level] = tile
      return
    }

    for (leaf, count) in previous { @counter.add(leaf, count) }
    for (leaf, count) in tile { @counter.add(leaf, count) }
    block = @counter.take_histogram()
    block_index = @lists.levels[level].starts.size - 1
    @lists.levels[level].add_list(block, @lists.leaf_width)
    @latest[level] = tile
    if block_index % 2 == 1 { return }
    tile = block
  }
}

fn Builder.finish(edit self) -> Candidates {
  for level in 0..@latest.size {
    @add_tile(level, [])  // A level's last block has nothing in its second half.
    @lists.levels[level].entries.shrink_to_fit()
    @lists.levels[level].starts.shrink_to_fit()
  }

  Candidates { ..@lists, levels: @lists.levels.take() }
}

inline fn Counter.add(edit self, leaf: Leaf, count: Size) {
  if @counts[leaf] == 0 { @seen.push(leaf) }
  @counts[leaf] += count
}

// Returns what's been added, and starts again from nothing.
fn Counter.take_histogram(edit self) -> Histogram {
  histogram = @seen.map(leaf => (leaf, @counts[leaf]))
  for leaf in @seen { @counts[leaf] = 0 }
  @seen.clear()
  histogram
}

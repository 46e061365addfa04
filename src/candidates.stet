// For each block, the few reasons that could be above a supported share of a period inside it, and
// the counting that verifies them.

import ./alphabet { Id }
import ./blocks { Block, TileBits }
import ./ledger { Column, Ledger, Plan }
import ./nominees
import ./sequence { End, Sequence, rare_digit, segment_bits, segment_size }
import ./share { Share }

// The blocks are numbered level by level. Block n's list is from `starts[n]` up to `starts[n + 1]`.
// `by_segment` is the ledger again with no more than a checkpoint for each segment, which is small
// enough to stay cached.
pub type Candidates {
  tile_bits: TileBits,
  levels: List<Level>,
  starts: List<Size>,
  entries: List<Entry>,
  ledger: Ledger,
  by_segment: Ledger,
}

// A level lists the reasons that have more calls in a block than `cutoff`.
type Level { cutoff: Size, first_block: Size }

// `count` is for the whole block, and a list has the largest first.
type Entry { id: Id, column: Column, count: Size }

// Returns the sizes and shares to keep lists for, so that any share from `smallest_share` up has
// them. A tile is far longer than its list, which keeps the lists smaller than the log. So a tiny
// share needs long tiles, and gets lists of its own in order not to slow down the usual shares.
pub fn tiers_for(
  smallest_share: Share,
  reason_count: Size,
  calls: Size,
) -> List<(TileBits, Share)> {
  var tiers = List<(TileBits, Share)>()
  for tile_bits in 14..=55 by 4 {
    tile_size = 1 << tile_bits
    if 2 * calls <= tile_size { break }

    usual = Share.fraction(64, tile_size) catch _ { panic("a tile has over 64 calls") }
    is_last = not smallest_share.is_smaller_than(usual) or reason_count <= tile_size / 128
    tiers.push((tile_bits, if is_last { smallest_share } else { usual }))
    if is_last { break }
  }

  tiers
}

pub fn Candidates.new(log: Sequence, smallest_share: Share, tile_bits: TileBits) -> Candidates {
  lowest_tile_size = 1 << tile_bits
  nominated = nominees.of_each_block(log, smallest_share, lowest_tile_size)
  var levels = List<Level>(), block_count = 0
  for level, lists in nominated {
    cutoff = blocks.listing_cutoff(lowest_tile_size << level, smallest_share)
    levels.push(Level { cutoff, first_block: block_count })
    block_count += lists.size
  }

  // A stretch is a whole number of segments, so that a segment's counts can be added to its first
  // checkpoint's. Higher levels go first, which gives the most common reasons the first columns.
  stretch_size = max(lowest_tile_size, segment_size)
  var plan = Plan.new(log.reasons.size), lists = List.filled(block_count, List<Entry>())
  for start in 0..log.calls by stretch_size {
    for level, ids_by_block in reverse nominated {
      tile_size = lowest_tile_size << level
      for index in start.ceil_div(tile_size)..min(
        (start + stretch_size).ceil_div(tile_size),
        ids_by_block.size,
      ) {
        until = ((index + 2) * tile_size).ceil_div(stretch_size)
        lists[levels[level].first_block + index] =
          ids_by_block[index].map(id => Entry { id, column: plan.reserve(id, until), count: 0 })
      }
    }

    plan.end_stretch()
  }

  step_bits = max(tile_bits - 2, 0)
  counts = Ledger.new(log, plan, step_bits, stretch_size >> step_bits)
  lists.parallel_each((number, edit list) => {
    level = levels.partition_point(above => above.first_block <= number) - 1
    tile_size = lowest_tile_size << level
    from = (number - levels[level].first_block) * tile_size
    (first, last) =
      (from >> step_bits, min(from + 2 * tile_size, log.calls).ceil_div(1 << step_bits))
    for edit entry in list {
      entry.count = counts.at(last, entry.column) - counts.at(first, entry.column)
    }

    list.retain(entry => entry.count > levels[level].cutoff)
    list.sort_by_int(entry => -entry.count)
  })

  var starts: List<Size> = [0]
  for number, list in lists { starts.push(starts[number] + list.size) }
  Candidates {
    tile_bits,
    levels,
    starts,
    entries: lists.flatten(),
    ledger: counts,
    by_segment: counts.thinned(max(step_bits, segment_bits)),
  }
}

// Returns the block for the calls `from..to`, if it lists every reason that has more than `cutoff`
// of them.
pub inline fn Candidates.block_for(self, from: Size, to: Size, cutoff: Size) -> Block? {
  block = try blocks.block_for(from, to, @tile_bits)
  if cutoff >= @levels[block.level].cutoff { block } else { none }
}

// Returns the candidates that `verify` counts.
pub fn Candidates.above(self, block: Block, cutoff: Size) -> List<Id> {
  @list_of(block).filter(entry => entry.count > cutoff).map(entry => entry.id)
}

// Calls `found` with each of a block's candidates that has more than `cutoff` of the calls
// `from..to`, and its count. A candidate with too few calls in the whole block isn't counted, so a
// larger share reads less of the list.
pub inline fn Candidates.verify(
  self,
  log: Sequence,
  block: Block,
  from: Size,
  to: Size,
  cutoff: Size,
  found: fn(Id, Int),
) {
  if @by_segment.step_bits != segment_bits {
    for entry in @counted_together(log, block, from, to, cutoff) {
      if entry.count > cutoff { found(entry.id, entry.count) }
    }

    return
  }

  (start, end) = (log.start_at(from), log.end_at(to))
  (start_row, end_row) = (@by_segment.row(start.segment), @by_segment.row(end.segment))

  // The rare candidates wait until the rest have been counted, and `rare` has a bit for each.
  for entries in @list_of(block).chunks(64) {
    var rare: u64 = 0
    for index, entry in entries {
      if entry.count <= cutoff { break }

      (first_digit, last_digit) = (start.digit_of(entry.id), end.digit_of(entry.id))
      before = @by_segment.count_in(start_row, entry.column)
      if max(first_digit, last_digit) == rare_digit {
        if @by_segment.at(end.segment + 1, entry.column) - before <= cutoff { continue }

        if first_digit == rare_digit { @prefetch_rare(log, from, entry.column, rare == 0) }
        if last_digit == rare_digit { @prefetch_rare(log, to, entry.column, rare == 0) }
        rare |= u64(1) << index
        continue
      }

      through = @by_segment.count_in(end_row, entry.column)
      count = through + end.rank(last_digit) - before - start.rank(first_digit)
      if count > cutoff { found(entry.id, count) }
    }

    while rare != 0 {
      entry = entries[rare.trailing_zeros()]
      count = @count_rare(log, entry, from, to, cutoff)
      if count > cutoff { found(entry.id, count) }
      rare &= rare - 1
    }

    if entries.size < 64 or entries[63].count <= cutoff { return }
  }
}

// Starts to fetch the list for a period of about the calls `from..to`, and returns whether it has
// one.
pub inline fn Candidates.prefetch(self, from: Size, to: Size) -> Bool {
  block = blocks.block_for(from, to, @tile_bits) else return false
  first = @starts[@levels[block.level].first_block + block.index]
  @entries.prefetch(first)
  @entries.prefetch(first + 4)
  @by_segment.prefetch(from / segment_size, 0)
  @by_segment.prefetch(to / segment_size, 0)
  true
}

pub fn Candidates.size_in_bytes(self) -> Int {
  8 * @starts.size + 16 * @entries.size + @ledger.size_in_bytes() + @by_segment.size_in_bytes()
}

inline fn Candidates.list_of(self, block: Block) -> [Entry] {
  number = @levels[block.level].first_block + block.index
  @entries[@starts[number]..@starts[number + 1]]
}

inline fn Candidates.nearest_checkpoint(self, position: Size) -> Size {
  (position + (1 << @ledger.step_bits) / 2) >> @ledger.step_bits
}

inline fn Candidates.position_of(self, checkpoint: Size, log: Sequence) -> Size {
  min(checkpoint << @ledger.step_bits, log.calls)
}

inline fn Candidates.prefetch_rare(
  self,
  log: Sequence,
  position: Size,
  column: Column,
  with_calls: Bool,
) {
  @ledger.prefetch(position >> @ledger.step_bits, column)
  @ledger.prefetch((position >> @ledger.step_bits) + 1, column)
  if with_calls {
    log.prefetch_rare(position, @position_of(@nearest_checkpoint(position), log))
  }
}

// Returns a candidate's count in `from..to`, or anything up to the cutoff if it isn't above that.
// It's rare at one end at least.
simd fn Candidates.count_rare(
  self,
  log: Sequence,
  entry: Entry,
  from: Size,
  to: Size,
  cutoff: Size,
) -> Int {
  start = @bounds_at(entry, from, log.start_at(from))
  end = @bounds_at(entry, to, log.end_at(to))
  if end.1 - start.0 <= cutoff { return 0 }
  @running_count(log, entry, to, end) - @running_count(log, entry, from, start)
}

// Returns the least and the most that a candidate's running count can be at an end.
inline fn Candidates.bounds_at(self, entry: Entry, position: Size, end: End) -> (Int, Int) {
  digit = end.digit_of(entry.id)
  if digit != rare_digit {
    exact = @by_segment.at(end.segment, entry.column) + end.rank(digit)
    return (exact, exact)
  }

  step_bits = @ledger.step_bits
  later = (position + (1 << step_bits) - 1) >> step_bits
  (@ledger.at(position >> step_bits, entry.column), @ledger.at(later, entry.column))
}

inline fn Candidates.running_count(
  self,
  log: Sequence,
  entry: Entry,
  position: Size,
  bounds: (Int, Int),
) -> Int {
  if bounds.0 == bounds.1 { return bounds.0 }

  checkpoint = @position_of(@nearest_checkpoint(position), log)
  if @nearest_checkpoint(position) == position >> @ledger.step_bits {
    bounds.0 + log.count(entry.id, checkpoint, position)
  } else {
    bounds.1 - log.count(entry.id, position, checkpoint)
  }
}

// Counts the candidates for a tiny share, whose checkpoints are more than a segment apart. There
// may be very many, so the calls between the ends and their checkpoints are read just once.
simd fn Candidates.counted_together(
  self,
  log: Sequence,
  block: Block,
  from: Size,
  to: Size,
  cutoff: Size,
) -> List<Entry> {
  (first, last) = (@nearest_checkpoint(from), @nearest_checkpoint(to))
  var corrections = Map<Id, Int>()
  for (a, b) in [(from, @position_of(first, log)), (@position_of(last, log), to)] {
    log.search(min(a, b), max(a, b), 0, (id, count) => {
      corrections.get_or_insert(id, 0) += (b - a).sign() * count
    })
  }

  @list_of(block).filter(entry => entry.count > cutoff).map(entry => {
    between = @ledger.at(last, entry.column) - @ledger.at(first, entry.column)
    Entry { ..entry, count: between + (corrections.get(entry.id) else 0) }
  })
}

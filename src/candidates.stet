// For each block, the few reasons that could be above a supported share of a period inside it, and
// the counting that verifies them.

import ./alphabet { Id }
import ./blocks { Block }
import ./ledger { Column, Ledger, Plan }
import ./nominees
import ./sequence { End, Sequence, rare_digit, segment_size }
import ./share { Share }

pub type TileBits = Int where 0 <= it <= 55

// The blocks are numbered level by level. Block n's list is from `starts[n]` up to `starts[n + 1]`.
pub type Candidates {
  pub readonly lowest_tile_size: Size where it >= 1,
  levels: List<Level>,
  starts: List<Size>,
  entries: List<Entry>,
  ledger: Ledger,
}

// A level lists the reasons that have more calls in a block than `cutoff`.
type Level { cutoff: Size, first_block: Size }

// `count` is for the whole block, and a list has the largest first.
type Entry { id: Id, column: Column, count: Size }

// Above this many rare candidates, reading the calls at a period's ends once beats counting each.
const most_counted_singly = 256

// Returns the sizes and shares to keep lists for, so that any share from `smallest_share` up has
// them. A tile is far longer than its list, which keeps the lists smaller than the log. So a tiny
// share needs long tiles, and gets lists of its own in order not to slow down the usual shares.
pub fn tiers_for(
  smallest_share: Share,
  reason_count: Size,
  calls: Size,
) -> List<(TileBits, Share)> {
  var tiers = List<(TileBits, Share)>()
  for tile_bits in 14..=55 by 4 {
    tile_size = 1 << tile_bits
    if 2 * calls <= tile_size { break }

    usual = Share.fraction(64, tile_size) catch _ { panic("a tile has over 64 calls") }
    is_last = not smallest_share.is_smaller_than(usual) or reason_count <= tile_size / 128
    tiers.push((tile_bits, if is_last { smallest_share } else { usual }))
    if is_last { break }
  }

  tiers
}

pub fn Candidates.new(log: Sequence, smallest_share: Share, tile_bits: TileBits) -> Candidates {
  lowest_tile_size = 1 << tile_bits
  nominated = nominees.of_each_block(log, smallest_share, lowest_tile_size)
  var levels = List<Level>(), block_count = 0
  for level, lists in nominated {
    cutoff = blocks.listing_cutoff(lowest_tile_size << level, smallest_share)
    levels.push(Level { cutoff, first_block: block_count })
    block_count += lists.size
  }

  // A stretch is a whole number of segments, so that a segment's counts can be added to its first
  // checkpoint's. Higher levels go first, which gives the most common reasons the first columns.
  stretch_size = max(lowest_tile_size, segment_size)
  var plan = Plan.new(log.reasons.size), lists = List.filled(block_count, List<Entry>())
  for start in 0..log.calls by stretch_size {
    for level, ids_by_block in reverse nominated {
      tile_size = lowest_tile_size << level
      for index in start.ceil_div(tile_size)..min(
        (start + stretch_size).ceil_div(tile_size),
        ids_by_block.size,
      ) {
        until = ((index + 2) * tile_size).ceil_div(stretch_size)
        lists[levels[level].first_block + index] =
          ids_by_block[index].map(id => Entry { id, column: plan.reserve(id, until), count: 0 })
      }
    }

    plan.end_stretch()
  }

  step_bits = max(tile_bits - 2, 0)
  counts = Ledger.new(log, plan, step_bits, stretch_size >> step_bits)
  lists.parallel_each((number, edit list) => {
    level = levels.partition_point(above => above.first_block <= number) - 1
    tile_size = lowest_tile_size << level
    from = (number - levels[level].first_block) * tile_size
    (first, last) =
      (from >> step_bits, min(from + 2 * tile_size, log.calls).ceil_div(1 << step_bits))
    for edit entry in list {
      entry.count = counts.at(last, entry.column) - counts.at(first, entry.column)
    }

    list.retain(entry => entry.count > levels[level].cutoff)
    list.sort_by_int(entry => -entry.count)
  })

  var starts: List<Size> = [0]
  for number, list in lists { starts.push(starts[number] + list.size) }
  Candidates { lowest_tile_size, levels, starts, entries: lists.flatten(), ledger: counts }
}

// Returns the block for the calls `from..to`, if it lists every reason that has more than `cutoff`
// of them.
pub inline fn Candidates.block_for(self, from: Size, to: Size, cutoff: Size) -> Block? {
  block = try blocks.block_for(from, to, @lowest_tile_size)
  if cutoff >= @levels[block.level].cutoff { block } else { none }
}

// Returns the candidates that `verify` counts.
pub fn Candidates.above(self, block: Block, cutoff: Size) -> List<Id> {
  @list_of(block).filter(entry => entry.count > cutoff).map(entry => entry.id)
}

// Calls `found` with each of a block's candidates that has more than `cutoff` of the calls
// `from..to`, and its count. A candidate with too few calls in the whole block isn't counted, so a
// larger share reads less of the list.
pub inline fn Candidates.verify(
  self,
  log: Sequence,
  block: Block,
  from: Size,
  to: Size,
  cutoff: Size,
  found: fn(Id, Int),
) {
  (start, end) = (End.from(from), End.to(to))
  has_segment_rows = 1 << @ledger.step_bits <= segment_size
  rows_per_segment = segment_size >> @ledger.step_bits
  var rare = List<Entry>()
  for entry in @list_of(block) {
    if entry.count <= cutoff { break }

    (first_digit, last_digit) = (log.digit_of(entry.id, start), log.digit_of(entry.id, end))
    if (max(first_digit, last_digit) == rare_digit) | (not has_segment_rows) {
      @ledger.prefetch(from >> @ledger.step_bits, entry.column)
      @ledger.prefetch(to.ceil_div(1 << @ledger.step_bits), entry.column)
      rare.push(entry)
      continue
    }

    count = @ledger.at(end.segment * rows_per_segment, entry.column)
      + log.rank(last_digit, end)
      - @ledger.at(start.segment * rows_per_segment, entry.column)
      - log.rank(first_digit, start)
    if count > cutoff { found(entry.id, count) }
  }

  if not rare.is_empty() {
    @count_rare(log, edit rare, from, to, cutoff)
    for entry in rare {
      if entry.count > cutoff { found(entry.id, entry.count) }
    }
  }
}

// Starts to fetch the list for a period of about the calls `from..to`.
pub inline fn Candidates.prefetch(self, from: Size, to: Size) {
  block = blocks.block_for(from, to, @lowest_tile_size) else return
  first = @starts[@levels[block.level].first_block + block.index]
  @entries.prefetch(first)
  @entries.prefetch(first + 4)
  rows_per_segment = segment_size >> @ledger.step_bits
  @ledger.prefetch(from / segment_size * rows_per_segment, 0)
  @ledger.prefetch(to / segment_size * rows_per_segment, 0)
}

pub fn Candidates.size_in_bytes(self) -> Int {
  8 * @starts.size + 16 * @entries.size + @ledger.size_in_bytes()
}

inline fn Candidates.list_of(self, block: Block) -> [Entry] {
  number = @levels[block.level].first_block + block.index
  @entries[@starts[number]..@starts[number + 1]]
}

// Replaces each entry's count with its count in `from..to`, or drops it if that can't be above the
// cutoff.
simd fn Candidates.count_rare(
  self,
  log: Sequence,
  edit entries: List<Entry>,
  from: Size,
  to: Size,
  cutoff: Size,
) {
  step_bits = @ledger.step_bits
  step = 1 << step_bits
  entries.retain(entry => {
    @ledger.at(to.ceil_div(step), entry.column) - @ledger.at(from >> step_bits, entry.column)
      > cutoff
  })

  if entries.is_empty() { return }

  // The count between the nearest checkpoints is corrected for the calls between them and the ends.
  (first, last) = ((from + step / 2) >> step_bits, (to + step / 2) >> step_bits)
  edges = [(from, min(first << step_bits, log.calls)), (min(last << step_bits, log.calls), to)]
  log.prefetch_rare(from, edges[0].1)
  log.prefetch_rare(to, edges[1].0)
  for edit entry in entries {
    entry.count = @ledger.at(last, entry.column) - @ledger.at(first, entry.column)
  }

  for (a, b) in edges {
    sign = (b - a).sign()
    if entries.size <= most_counted_singly {
      for edit entry in entries {
        entry.count += sign * log.count(entry.id, min(a, b), max(a, b))
      }
    } else {
      var counts = Map<Id, Int>()
      log.search(min(a, b), max(a, b), 0, (id, count) => { counts[id] = count })
      for edit entry in entries { entry.count += sign * (counts.get(entry.id) else 0) }
    }
  }
}

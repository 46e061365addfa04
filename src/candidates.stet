// For each block, the few reasons that could be above a supported share of a period inside it, and
// the counting that verifies them.

import parallel
import ./alphabet { Id }
import ./bits
import ./blocks { Block, TileBits }
import ./ledger { Ledger }
import ./lists { Entry, Listing, Widths }
import ./nominees
import ./plan { Column, Plan, StretchBits }
import ./segments { rare_digit, segment_bits, segment_size }
import ./sequence { Sequence }
import ./share { Share }

// The blocks are numbered level by level. Block n's list is at byte `starts[n]` of `entries`.
pub type Candidates {
  tile_bits: TileBits,
  levels: List<Level>,
  starts: List<Size>,
  entries: List<u8>,
  ledger: Ledger,
}

// A level lists the reasons that have more calls in a block than `cutoff`.
type Level { cutoff: Size, first_block: Size, widths: Widths }

// These are the lowest tiles for the usual shares.
const usual_tile_bits = 14

// Returns the sizes and shares to keep lists for, so that any share from `smallest_share` up has
// them. A tile is far longer than its list, which keeps the lists smaller than the log. So a tiny
// share needs long tiles, and gets lists of its own in order not to slow down the usual shares.
pub fn tiers_for(
  smallest_share: Share,
  reason_count: Size,
  calls: Size,
) -> List<(TileBits, Share)> {
  var tiers = List<(TileBits, Share)>()
  for tile_bits in usual_tile_bits..=55 {
    tile_size = 1 << tile_bits
    if 2 * calls <= tile_size { break }

    affordable = Share.fraction(64, tile_size) catch _ { panic("a tile has over 64 calls") }
    if not smallest_share.is_smaller_than(affordable) or reason_count <= tile_size / 128 {
      tiers.push((tile_bits, smallest_share))
      break
    }

    if (tile_bits - usual_tile_bits) % 4 == 0 { tiers.push((tile_bits, affordable)) }
  }

  tiers
}

pub fn Candidates.new(log: Sequence, smallest_share: Share, tile_bits: TileBits) -> Candidates {
  stretch_bits = max(tile_bits - 2, segment_bits)
  step_bits = if tile_bits <= segment_bits { max(tile_bits - 4, 0) } else { none }
  nominated = nominees.of_each_block(log, smallest_share, tile_bits)
  (plan, drafts) = give_columns(log, nominated, 1 << tile_bits, stretch_bits)
  counts = Ledger.new(log, plan, step_bits)

  var levels = List<Level>(), starts = List<Size>(), entries = List<u8>()
  for level, by_block in drafts {
    tile_size = 1 << (tile_bits + level)
    cutoff = blocks.listing_cutoff(tile_size, smallest_share)
    widths = Widths.new(min(2 * tile_size, log.calls), log.reasons.size, plan.columns())
    levels.push(Level { cutoff, first_block: starts.size, widths })
    packed = parallel.filled_by(by_block.size, index => {
      from = index * tile_size
      var list =
        counted_in_block(log, counts, from, min(from + 2 * tile_size, log.calls), by_block[index])
      list.retain(entry => entry.count > cutoff)
      list.sort_by_int(entry => -entry.count)
      lists.packed(list, widths)
    })

    for list in packed {
      starts.push(entries.size)
      entries.extend(list)
    }
  }

  entries.grow_by(bits.spare_bytes, 0)
  entries.shrink_to_fit()
  starts.shrink_to_fit()
  Candidates { tile_bits, levels, starts, entries, ledger: counts }
}

// Returns the block for the calls `from..to`, if it lists every reason that has more than `cutoff`
// of them.
pub inline fn Candidates.block_for(self, from: Size, to: Size, cutoff: Size) -> Block? {
  block = try blocks.block_for(from, to, @tile_bits)
  if cutoff >= @levels[block.level].cutoff { block } else { none }
}

// Returns the candidates that `verify` counts.
pub fn Candidates.above(self, block: Block, cutoff: Size) -> List<Id> {
  @list_of(block).entries_above(cutoff).map(entry => entry.id)
}

// Calls `found` with each of a block's candidates that has more than `cutoff` of the calls
// `from..to`, and its count. A candidate with too few calls in the whole block isn't counted, so a
// larger share reads less of the list.
pub inline fn Candidates.verify(
  self,
  log: Sequence,
  block: Block,
  from: Size,
  to: Size,
  cutoff: Size,
  found: fn(Id, Int),
) {
  if not @ledger.has_steps() {
    for entry in @counted_together(log, block, from, to, cutoff) {
      if entry.count > cutoff { found(entry.id, entry.count) }
    }

    return
  }

  span = log.span(from, to)

  // The list is read 64 at a time. The rare candidates wait until the rest have been counted, and
  // `rare` has a bit for each.
  list = @list_of(block)
  var first = 0, has_more = true
  while has_more {
    var rare: u64 = 0
    for index in 0..64 {
      entry = list.entry_above(first + index, cutoff) else {
        has_more = false
        break
      }

      Entry { id, column, .. } = entry
      digits = (span.start.digit_of(id), span.end.digit_of(id))
      if max(digits.0, digits.1) == rare_digit {
        if @ledger.at_most(log, span, id, column) <= cutoff { continue }

        if digits.0 == rare_digit { @ledger.prefetch_rare(log, span.start, column, rare == 0) }
        if digits.1 == rare_digit { @ledger.prefetch_rare(log, span.end, column, rare == 0) }
        rare |= u64(1) << index
        continue
      }

      count = @ledger.count_common(log, span, id, column, digits)
      if count > cutoff { found(entry.id, count) }
    }

    while rare != 0 {
      entry = list.entry_above(first + rare.trailing_zeros(), 0) else panic("it was read before")
      count = @ledger.count_above(log, span, entry.id, entry.column, cutoff)
      if count > cutoff { found(entry.id, count) }
      rare &= rare - 1
    }

    first += 64
  }
}

// Starts to fetch the list for a period of about the calls `from..to`, and returns whether it has
// one.
pub inline fn Candidates.prefetch(self, from: Size, to: Size) -> Bool {
  block = blocks.block_for(from, to, @tile_bits) else return false
  first = @starts[@levels[block.level].first_block + block.index]
  @entries.prefetch(first)
  @entries.prefetch(first + 32)
  @ledger.prefetch_totals(from / segment_size)
  @ledger.prefetch_totals(to / segment_size)
  true
}

pub fn Candidates.size_in_bytes(self) -> Int {
  8 * @starts.size + @entries.size + @ledger.size_in_bytes()
}

inline fn Candidates.list_of(self, block: Block) -> Listing {
  level = @levels[block.level]
  Listing { bytes: @entries[@starts[level.first_block + block.index]..], widths: level.widths }
}

// Reserves a column for each nominee, for as long as its block lasts. Returns them in the nominees'
// order. Higher levels go first, which gives the most common reasons the first
// columns.
fn give_columns(
  log: Sequence,
  nominated: [List<List<Id>>],
  lowest_tile_size: Size,
  stretch_bits: StretchBits,
) -> (Plan, List<List<List<(Id, Column)>>>) {
  stretch_size = 1 << stretch_bits
  var plan = Plan.new(log.reasons.size, stretch_bits)
  var given = List.filled(nominated.size, List<List<(Id, Column)>>())
  for start in 0..log.calls by stretch_size {
    for level, by_block in reverse nominated {
      tile_size = lowest_tile_size << level
      for index in given[level].size..min(
        (start + stretch_size).ceil_div(tile_size),
        by_block.size,
      ) {
        until = (index + 2) * tile_size
        given[level].push(by_block[index].map(id => (id, plan.reserve(id, until))))
      }
    }

    plan.end_stretch()
  }

  (plan, given)
}

// Counts the nominees of the block that has the calls `from..to`.
simd fn counted_in_block(
  log: Sequence,
  counts: Ledger,
  from: Size,
  to: Size,
  given: [(Id, Column)],
) -> List<Entry> {
  stretch_size = 1 << counts.stretch_bits
  is_whole_stretches = from % stretch_size == 0 and (to % stretch_size == 0 or to == log.calls)
  (first, last) = (from / stretch_size, to.ceil_div(stretch_size))
  span = log.span(from, to)
  var entries = List<Entry>()
  entries.reserve_exact(given.size)
  for (id, column) in given {
    count = if is_whole_stretches {
      counts.between(log, id, column, first, last)
    } else {
      counts.count_above(log, span, id, column, 0)
    }

    entries.push(Entry { id, column, count })
  }

  entries
}

// Counts the candidates for a tiny share, whose ledger has no steps. There may be very many, so the
// calls between the period's ends and the nearest stretches' are read just once.
simd fn Candidates.counted_together(
  self,
  log: Sequence,
  block: Block,
  from: Size,
  to: Size,
  cutoff: Size,
) -> List<Entry> {
  stretch_size = 1 << @ledger.stretch_bits
  (first, last) = ((from + stretch_size / 2) / stretch_size, (to + stretch_size / 2) / stretch_size)
  (near_from, near_to) = (min(first * stretch_size, log.calls), min(last * stretch_size, log.calls))
  var entries = @list_of(block).entries_above(cutoff)
  entries.retain(entry => {
    @ledger.between(log, entry.id, entry.column, from / stretch_size, to.ceil_div(stretch_size))
      > cutoff
  })

  if entries.is_empty() { return entries }

  ids = entries.map(entry => entry.id)
  at_from = log.count_each(ids, min(from, near_from), max(from, near_from))
  at_to = log.count_each(ids, min(to, near_to), max(to, near_to))
  for index, edit entry in entries {
    entry.count = @ledger.between(log, entry.id, entry.column, first, last)
      + (near_from - from).sign() * at_from[index]
      + (to - near_to).sign() * at_to[index]
  }

  entries
}

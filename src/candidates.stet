// For each block, the few reasons that could be above a supported share of a period inside it.

part verifying, proofs/candidates, proofs/verifying

import masks
import parallel
import ./alphabet { Id }
import ./blocks { Block, TileBits, listing_limit }
import ./bytes_per
import ./columns { are_given }
import ./counting
import ./footprint
import ./ledger { Ledger }
import ./limits { Count }
import ./lists { Entry, Listing, Lists, Packed, Widths, is_largest_first }
import ./nominees { are_level, are_nominees }
import ./plan { Column, Lease, Plan, StretchBits }
import ./segments { rare_digit, segment_bits, segment_size }
import ./sequence { Found, Sequence, Span, times_listed }
import ./share { Share }

// These are the lists for `smallest_share` and any larger one. The lowest level's tiles have
// `1 << tile_bits` calls.
pub type Candidates {
  pub readonly tile_bits: TileBits,
  pub readonly smallest_share: Share,
  levels: List<Level>,
  ledger: Ledger,
} where levels.size <= 56
  claim every number, level in @levels {
    level.cutoff == listing_limit(1 << (@tile_bits + number), @smallest_share)
  }

// A level lists the reasons that have more calls in a block than `cutoff`.
type Level { cutoff: Size, lists: Lists }

// Whether these are the candidates of a log.
pub spec fn Candidates.are_for(self, log: Sequence) -> Bool {
  opaque

  @ledger.is_for(log)
    and @reach(log.calls)
    and every number, level in @levels { level.is_for(log, @ledger, 1 << (@tile_bits + number)) }
}

// Whether the top level's first block holds so many calls.
pub spec fn Candidates.reach(self, calls: Int) -> Bool {
  @levels.size > 0 and calls <= 1 << (@tile_bits + @levels.size)
}

// Whether a block lists every reason that has more than `cutoff` of the calls `from..to`.
pub spec fn Candidates.can_answer(self, block: Block, from: Int, to: Int, cutoff: Int) -> Bool {
  block.serves(from, to)
    and block.tile_size == 1 << (@tile_bits + block.level)
    and block.level < @levels.size
    and cutoff >= @levels[block.level].cutoff
}

pub fn Candidates.new(log: Sequence, smallest_share: Share, tile_bits: TileBits) -> Candidates {
  claim result.are_for(log)
    and result.tile_bits == tile_bits
    and result.smallest_share == smallest_share

  step_bits = if tile_bits <= segment_bits { max(tile_bits - 4, 0) } else { none }
  nominated = nominees.of_each_block(log, smallest_share, tile_bits)

  (planned, given) = columns.give(log, nominated, tile_bits, max(tile_bits - 2, segment_bits))
  counts = Ledger.new(log, planned, step_bits)

  var levels = List<Level>()
  for number, by_block in nominated {
    invariant levels.size == number

    tile_size = Size(1 << (tile_bits + number))
    levels.push(
      Level.new(
        log,
        planned,
        counts,
        by_block,
        given[number],
        tile_size,
        blocks.listing_cutoff(tile_size, smallest_share),
      )
    )
  }

  Candidates { tile_bits, smallest_share, levels, ledger: counts }
}

// Returns the block for the calls `from..to`, if it lists every reason that has more than `cutoff`
// of them.
pub inline fn Candidates.block_for(self, from: Size, to: Size, cutoff: Size) -> Block? {
  proved require @reach(to)
  claim if result is some(block) { @can_answer(block, from, to, cutoff) }

  // There's always one for a supported share, unless the period is shorter than half a tile.
  claim every share: Share {
    if share.is_at_least(@smallest_share) and cutoff >= (to - from) * share.part / share.whole {
      (result is none) == (2 * (to - from) <= 1 << @tile_bits)
    }
  }

  block = try blocks.block_for(from, to, @tile_bits)
  prove every share: Share {
    not share.is_at_least(@smallest_share)
      or (to - from) * share.part / share.whole >= listing_limit(block.tile_size, @smallest_share)
  } by {
    if share.is_at_least(@smallest_share) {
      blocks.cutoff_is_listed(block, from, to, share, @smallest_share)
    }
  }

  if cutoff >= @levels[block.level].cutoff { block } else { none }
}

// Starts to fetch the list for a period of about the calls `from..to`, and returns whether it has
// one.
pub inline fn Candidates.prefetch(self, from: Size, to: Size) -> Bool {
  block = blocks.block_for(from, to, @tile_bits) else return false
  if @levels.get(block.level) is some(level) { level.lists.prefetch(block.index) }
  @ledger.prefetch_totals(from / segment_size)
  @ledger.prefetch_totals(to / segment_size)
  true
}

pub fn Candidates.size_in_bytes(self) -> Int {
  footprint.of_pushed_list(@levels.size, bytes_per.level)
    + @levels.sum(level => level.lists.size_in_bytes())
    + @ledger.size_in_bytes()
}

fn Level.new(
  log: Sequence,
  planned: Plan,
  counts: Ledger,
  nominated: [List<Id>],
  given: [List<Column>],
  tile_size: Size,
  cutoff: Size,
) -> Level {
  require tile_size >= 1, given.size == nominated.size
  proved require counts.is_for(log)
    and counts.holders == planned.stretches
    and counts.stretch_bits == planned.stretch_bits
  proved require are_level(nominated, log, tile_size, cutoff)
    and are_given(given, nominated, planned, tile_size)
  proved require counts.has_steps() or tile_size % (1 << counts.stretch_bits) == 0
  claim result.cutoff == cutoff and result.is_for(log, counts, tile_size)

  widths = Widths.new(min(2 * tile_size, log.calls), log.reasons.size, planned.columns())
  packed = parallel.filled_by(nominated.size, index => {
    proof {
      prove index * tile_size < log.calls
      prove are_nominees(nominated[index], log, index * tile_size, (index + 2) * tile_size, cutoff)
      prove columns.is_given(
        given[index],
        nominated[index],
        planned,
        index * tile_size,
        (index + 2) * tile_size,
      )
      if not counts.has_steps() {
        multiple_is_whole(index, tile_size, 1 << counts.stretch_bits)
        multiple_is_whole(index + 2, tile_size, 1 << counts.stretch_bits)
      }
    }

    list_block(
      log,
      planned,
      counts,
      nominated[index],
      given[index],
      index * tile_size,
      (index + 2) * tile_size,
      cutoff,
      widths,
    )
  })

  Level { cutoff, lists: Lists.new(packed, widths) }
}

// Counts the nominees of the block that has the calls `from..to`, and lists those above the cutoff.
fn list_block(
  log: Sequence,
  _planned: Plan,
  counts: Ledger,
  ids: [Id],
  given: [Column],
  from: Size,
  to: Int,
  cutoff: Size,
  widths: Widths,
) -> Packed {
  require from < min(to, log.calls), given.size == ids.size
  proved require counts.is_for(log)
    and counts.holders == _planned.stretches
    and counts.stretch_bits == _planned.stretch_bits
  proved require are_nominees(ids, log, from, to, cutoff)
    and columns.is_given(given, ids, _planned, from, to)
  proved require counts.has_steps()
    or (from % (1 << counts.stretch_bits) == 0 and to % (1 << counts.stretch_bits) == 0)
  proved require every entry: Entry {
    if entry.count <= min(to - from, log.calls)
        and entry.id < log.reasons.size
        and entry.column < _planned.columns() {
      widths.has_room_for(entry)
    }
  }

  claim result.widths == widths and is_list_of(result.entries, log, counts, from, to, cutoff)

  var entries =
    count_nominees(log, counts, ids, given, from, to, cutoff, proof_only(_planned.columns()))
  entries.sort_by_int(entry => -entry.count)
  prove every entry in entries { widths.has_room_for(entry) } by {
    sequence.counts_are_bounded(log, entry.id, from, to)
  }

  Packed.new(entries, widths)
}

simd fn count_nominees(
  log: Sequence,
  counts: Ledger,
  ids: [Id],
  given: [Column],
  from: Size,
  to: Int,
  cutoff: Size,
  column_count: ProofOnly<Int>,
) -> List<Entry> {
  require from < min(to, log.calls), given.size == ids.size
  proved require counts.is_for(log) and are_nominees(ids, log, from, to, cutoff)
  proved require every k in 0..ids.size {
    counts.follows(ids[k], given[k], from, to) and given[k] < column_count
  }

  proved require counts.has_steps()
    or (from % (1 << counts.stretch_bits) == 0 and to % (1 << counts.stretch_bits) == 0)
  claim every entry in result {
    is_entry_of(entry, log, counts, from, to, cutoff) and entry.column < column_count
  }

  claim every id: Id {
    entries_for(result, id) == Int(log.calls_for(id, from, to) > cutoff)
  }

  span = log.span(from, min(to, log.calls))
  var entries = List<Entry>()
  entries.reserve_exact(ids.size)
  for done, id in ids {
    invariant every other: Id {
      entries_for(entries, other)
        == if log.calls_for(other, from, to) > cutoff { ids[..done].count_of(other) } else { 0 }
    }

    count = count_in_block(log, counts, span, to, id, given[done])
    if count > cutoff {
      entries.push(Entry { id, column: given[done], count: Size(count) })
    }
  }

  entries
}

// The block ends at `to`, which may be past the end of its span and of the log.
inline fn count_in_block(
  log: Sequence,
  counts: Ledger,
  span: Span,
  to: Int,
  id: Id,
  column: Column,
) -> Int {
  proved require counts.is_for(log) and log.has_span(span) and span.to == min(to, log.calls)
  proved require counts.follows(id, column, span.from, to)
  proved require counts.has_steps()
    or (span.from % (1 << counts.stretch_bits) == 0 and to % (1 << counts.stretch_bits) == 0)
  claim result == log.calls_for(id, span.from, to)

  bits = counts.stretch_bits
  proof sequence.counts_are_bounded(log, id, span.from, span.to)

  if span.from % (1 << bits) != 0 or to % (1 << bits) != 0 {
    return counts.count_above(log, span, id, column, 0)
  }

  (first, end) = (span.from >> bits, ((span.to - 1) >> bits) + 1)
  proof {
    ledger.follows_stretches(counts, log, id, column, span.from, span.to)
    prove first <= end and first << bits == span.from and min(end << bits, log.calls) == span.to

    sequence.stops_at_end(log, end << bits)
  }

  counts.between(log, id, column, first, end)
}

spec fn entries_for(entries: [Entry], id: Id) -> Int { entries.count(entry => entry.id == id) }

spec fn is_entry_of(
  entry: Entry,
  log: Sequence,
  counts: Ledger,
  from: Int,
  to: Int,
  cutoff: Int,
) -> Bool {
  entry.count == log.calls_for(entry.id, from, to)
    and entry.count > cutoff
    and counts.follows(entry.id, entry.column, from, to)
}

// Whether this lists just the reasons that have more than `cutoff` of the calls `from..to`.
spec fn is_list_of(
  entries: [Entry],
  log: Sequence,
  counts: Ledger,
  from: Int,
  to: Int,
  cutoff: Int,
) -> Bool {
  opaque

  is_largest_first(entries)
    and (every entry in entries { is_entry_of(entry, log, counts, from, to, cutoff) })
    and every id: Id {
      entries_for(entries, id) == Int(log.calls_for(id, from, to) > cutoff)
    }
}

spec fn Level.is_for(self, log: Sequence, counts: Ledger, tile_size: Int) -> Bool {
  opaque

  nominees.covers(@lists.entries.size, tile_size, log.calls)
    and every index, entries in @lists.entries {
      is_list_of(entries, log, counts, index * tile_size, (index + 2) * tile_size, @cutoff)
    }
}

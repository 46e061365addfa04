// The lemmas for verifying.stet.

part of candidates

// The list that's stored for a block has every winner of a period that it can answer.
proof fn no_winner_is_unread(
  tier: Candidates,
  log: Sequence,
  block: Block,
  from: Int,
  to: Int,
  cutoff: Int,
) {
  spec stored = tier.levels[block.level].lists.entries

  require tier.are_for(log), tier.can_answer(block, from, to, cutoff), from < to <= log.calls

  claim block.index < stored.size and tier.reach(to)
  claim tier.ledger.is_for(log)
    and has_winners(stored[block.index], log, tier.ledger, from, to, cutoff)

  (start, end) = (block.index * block.tile_size, (block.index + 2) * block.tile_size)
  level = tier.levels[block.level]
  list_has_winners(
    stored[block.index],
    log,
    tier.ledger,
    start,
    end,
    level.cutoff,
    from,
    to,
    cutoff,
  )
}

proof fn list_has_winners(
  entries: [Entry],
  log: Sequence,
  counts: Ledger,
  start: Int,
  end: Int,
  listed: Int,
  from: Int,
  to: Int,
  cutoff: Int,
) {
  require is_list_of(entries, log, counts, start, end, listed),
    start <= from <= to <= end,
    listed <= cutoff
  claim has_winners(entries, log, counts, from, to, cutoff)

  prove every id: Id {
    log.calls_for(id, from, to) <= cutoff
      or (place_of(entries, id) < entries.size and entries[place_of(entries, id)].count > cutoff)
  } by {
    counting.counts_grow(log.ids, id, start, from)
    counting.counts_grow(log.ids, id, to, end)
  }
}

proof fn winners_are_read(
  log: Sequence,
  counts: Ledger,
  entries: [Entry],
  from: Int,
  to: Int,
  cutoff: Int,
  read_to: Int,
) {
  require has_winners(entries, log, counts, from, to, cutoff)
  require 0 <= read_to <= entries.size, read_to == entries.size or entries[read_to].count <= cutoff
  claim every id: Id {
    log.calls_for(id, from, to) <= cutoff or place_of(entries, id) < read_to
  }
}

// The lemmas for verifying.stet.

part of candidates

// The list that's stored for a block has every winner of a period that it can answer.
proof fn no_winner_is_unread(
  tier: Candidates,
  log: Sequence,
  block: Block,
  from: Int,
  to: Int,
  cutoff: Int,
) {
  spec stored = tier.levels[block.level].lists.entries

  require tier.are_for(log), tier.can_answer(block, from, to, cutoff), from < to <= log.calls

  claim block.index < stored.size and tier.reach(to)
  claim tier.ledger.is_for(log)
    and has_winners(stored[block.index], log, tier.ledger, from, to, cutoff)

  (start, end) = (block.index * block.tile_size, (block.index + 2) * block.tile_size)
  level = tier.levels[block.level]
  prove level.is_for(log, tier.ledger, block.tile_size)
  prove is_list_of(stored[block.index], log, tier.ledger, start, end, level.cutoff)
  list_has_winners(
    stored[block.index],
    log,
    tier.ledger,
    start,
    end,
    level.cutoff,
    from,
    to,
    cutoff,
  )
}

proof fn list_has_winners(
  entries: [Entry],
  log: Sequence,
  counts: Ledger,
  start: Int,
  end: Int,
  listed: Int,
  from: Int,
  to: Int,
  cutoff: Int,
) {
  require is_list_of(entries, log, counts, start, end, listed),
    start <= from <= to <= end,
    listed <= cutoff
  claim has_winners(entries, log, counts, from, to, cutoff)

  prove every entry in entries { counts.follows(entry.id, entry.column, from, to) } by {
    prove is_entry_of(entry, log, counts, start, end, listed)
  }

  prove every k, entry in entries { place_of(entries, entry.id) == k } by {
    prove entries_for(entries, entry.id) <= 1
    prove entries_for(entries, entry.id)
      == entries_for(entries[..k], entry.id) + entries_for(entries[k..], entry.id)
    prove entries_for(entries[k..], entry.id) >= 1
    prove place_of(entries, entry.id) >= k or entries_for(entries[..k], entry.id) >= 1
  }

  prove every id: Id {
    log.calls_for(id, from, to) <= cutoff
      or (place_of(entries, id) < entries.size and entries[place_of(entries, id)].count > cutoff)
  } by {
    counting.counts_grow(log.ids, id, start, from)
    counting.counts_grow(log.ids, id, to, end)
    prove place_of(entries, id) < entries.size or entries_for(entries, id) == 0
  }
}

proof fn winners_are_read(
  log: Sequence,
  counts: Ledger,
  entries: [Entry],
  from: Int,
  to: Int,
  cutoff: Int,
  read_to: Int,
) {
  require has_winners(entries, log, counts, from, to, cutoff)
  require 0 <= read_to <= entries.size, read_to == entries.size or entries[read_to].count <= cutoff
  claim every id: Id {
    log.calls_for(id, from, to) <= cutoff or place_of(entries, id) < read_to
  }
}

proof fn all_are_checked(
  found: [Found],
  log: Sequence,
  counts: Ledger,
  entries: [Entry],
  from: Int,
  to: Int,
  cutoff: Int,
  read_to: Int,
) {
  require has_winners(entries, log, counts, from, to, cutoff),
    is_checked(found, log, entries, from, to, cutoff, read_to, read_to, 0)
  require 0 <= read_to <= entries.size, read_to == entries.size or entries[read_to].count <= cutoff
  claim log.is_answer(found, from, to, cutoff)

  winners_are_read(log, counts, entries, from, to, cutoff, read_to)
}

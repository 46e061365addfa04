// Counts a block's candidates in a period.

part of candidates

// Returns each reason that has more than `cutoff` of the calls `from..to`. A candidate with too few
// calls in the whole block isn't counted, so a larger share reads less of the list.
pub inline fn Candidates.verify(
  self,
  log: Sequence,
  block: Block,
  from: Size,
  to: Size,
  cutoff: Size,
) -> List<Found> {
  require from < to <= log.calls
  proved require @are_for(log) and @can_answer(block, from, to, cutoff)
  claim log.is_answer(result, from, to, cutoff)

  list = @levels[block.level].lists.get(block.index)
  proof no_winner_is_unread(self, log, block, from, to, cutoff)
  if @ledger.has_steps() {
    count_singly(log, @ledger, list, log.span(from, to), cutoff)
  } else {
    count_together(log, @ledger, list, from, to, cutoff)
  }
}

// The list is read 64 at a time. The rare candidates wait until the rest have been counted, and
// `rare` has a bit for each.
inline fn count_singly(
  log: Sequence,
  counts: Ledger,
  list: Listing,
  span: Span,
  cutoff: Size,
) -> List<Found> {
  spec entries = list.entries
  spec from = span.from
  spec to = span.to

  proved require counts.is_for(log) and counts.has_steps() and log.has_span(span)
  proved require has_winners(entries, log, counts, from, to, cutoff)
  claim log.is_answer(result, from, to, cutoff)

  var found = List<Found>()
  found.reserve_exact(8)  // Few answers have more.
  for run in 0..list.size / 64 + 1 {
    // The winners among the earlier runs have been found, and no candidate is left waiting.
    invariant 64 * run <= list.size
      and is_checked(found, log, entries, from, to, cutoff, 64 * run, 64 * run, 0)

    (size, rare) = count_common(log, counts, list, span, cutoff, 64 * run, edit found)
    count_rare(
      log,
      counts,
      list,
      span,
      cutoff,
      64 * run,
      proof_only(64 * run + size),
      rare,
      edit found,
    )
    if size < 64 { break }
  }

  found
}

// Reads up to 64 candidates from `first` on, and counts those that are common at both ends. Returns
// how many it read, and a bit for each that's still to be counted.
inline fn count_common(
  log: Sequence,
  counts: Ledger,
  list: Listing,
  span: Span,
  cutoff: Size,
  first: Count,
  edit found: List<Found>,
) -> (Int, u64) {
  spec entries = list.entries
  spec from = span.from
  spec to = span.to

  proved require counts.is_for(log) and counts.has_steps() and log.has_span(span)
  proved require has_winners(entries, log, counts, from, to, cutoff)
  proved require first <= entries.size
    and is_checked(found, log, entries, from, to, cutoff, first, first, 0)
  claim 0 <= result.0 <= 64 and first + result.0 <= entries.size
  claim result.0 == 64
    or first + result.0 == entries.size
    or entries[first + result.0].count <= cutoff
  claim is_checked(found, log, entries, from, to, cutoff, first + result.0, first, result.1)

  var rare: u64 = 0
  for index in 0..64 {
    Entry { id, column, .. } = list.entry_above(first + index, cutoff) else return (index, rare)
    prove counts.follows(id, column, from, to) and place_of(entries, id) == first + index
    digits = (span.start.digit_of(id), span.end.digit_of(id))
    if max(digits.0, digits.1) != rare_digit {
      report(edit found, id, counts.count_common(log, span, id, column, digits), cutoff)
    } else if counts.at_most(log, span, id, column) > cutoff {
      if digits.0 == rare_digit { counts.prefetch_rare(log, span.start, column, rare == 0) }
      if digits.1 == rare_digit { counts.prefetch_rare(log, span.end, column, rare == 0) }

      rare |= u64(1) << index
    }
  }

  (64, rare)
}

inline fn count_rare(
  log: Sequence,
  counts: Ledger,
  list: Listing,
  span: Span,
  cutoff: Size,
  first: Count,
  read_to: ProofOnly<Int>,
  rare: u64,
  edit found: List<Found>,
) {
  spec entries = list.entries
  spec from = span.from
  spec to = span.to

  proved require counts.is_for(log) and counts.has_steps() and log.has_span(span)
  proved require has_winners(entries, log, counts, from, to, cutoff)
  proved require read_to <= entries.size
    and is_checked(found, log, entries, from, to, cutoff, read_to, first, rare)
  claim is_checked(found, log, entries, from, to, cutoff, read_to, read_to, 0)

  var left = rare
  while left != 0 {
    invariant is_checked(found, log, entries, from, to, cutoff, read_to, first, left)

    index = first + masks.first_set_bit(left)
    (id, column) = list.candidate(index)
    prove counts.follows(id, column, from, to) and place_of(entries, id) == index
    report(edit found, id, counts.count_above(log, span, id, column, cutoff), cutoff)
    left = masks.clear_first_set_bit(left)
  }
}

// Counts the candidates for a tiny share, whose ledger has no steps. There may be very many, so the
// calls between the period's ends and the nearest stretches' are read just once.
simd fn count_together(
  log: Sequence,
  counts: Ledger,
  list: Listing,
  from: Size,
  to: Size,
  cutoff: Size,
) -> List<Found> {
  require from < to <= log.calls
  proved require counts.is_for(log) and has_winners(list.entries, log, counts, from, to, cutoff)
  claim log.is_answer(result, from, to, cutoff)

  likely = likely_winners(log, counts, list, from, to, cutoff)
  if likely.is_empty() { return [] }

  bits = counts.stretch_bits
  (first, end) = (nearest_stretch(from, bits), nearest_stretch(to, bits))
  prove from >> bits <= first <= end <= ((to - 1) >> bits) + 1
  ids = likely.map(entry => entry.id)
  (to_first, to_end) =
    (counts_up_to(log, ids, from, first << bits), counts_up_to(log, ids, to, end << bits))
  var found = List<Found>()
  for done, entry in likely {
    invariant log.are_counted(found, from, to, cutoff)
    invariant every id: Id {
      times_listed(found, id)
        == if log.calls_for(id, from, to) > cutoff { entries_for(likely[..done], id) } else { 0 }
    }

    proof ledger.follows_stretches(counts, log, entry.id, entry.column, from, to)
    count = to_first[done] + counts.between(log, entry.id, entry.column, first, end) - to_end[done]
    report(edit found, entry.id, count, cutoff)
  }

  found
}

// Returns the candidates that have more than `cutoff` calls in the stretches that `from..to`
// touches.
inline fn likely_winners(
  log: Sequence,
  counts: Ledger,
  list: Listing,
  from: Size,
  to: Size,
  cutoff: Size,
) -> List<Entry> {
  require from < to <= log.calls
  proved require counts.is_for(log) and has_winners(list.entries, log, counts, from, to, cutoff)
  claim every entry in result { counts.follows(entry.id, entry.column, from, to) }
  claim every id: Id {
    Int(log.calls_for(id, from, to) > cutoff) <= entries_for(result, id) <= 1
  }

  bits = counts.stretch_bits
  (first, end) = (from >> bits, ((to - 1) >> bits) + 1)
  prove first <= end and first << bits <= from and to <= end << bits
  var likely = List<Entry>()
  for done in 0..list.size {
    invariant every id: Id {
      is_read = place_of(list.entries, id) < done
      Int(is_read and log.calls_for(id, from, to) > cutoff)
        <= entries_for(likely, id)
        <= Int(is_read)
    }

    entry = list.entry_above(done, cutoff) else {
      proof winners_are_read(log, counts, list.entries, from, to, cutoff, done)
      return likely
    }

    proof {
      ledger.follows_stretches(counts, log, entry.id, entry.column, from, to)
      counting.counts_grow(log.ids, entry.id, first << bits, from)
      counting.counts_grow(log.ids, entry.id, to, end << bits)
    }

    if counts.between(log, entry.id, entry.column, first, end) > cutoff { likely.push(entry) }
  }

  likely
}

type Difference = Int where -(1 << 56) <= it <= 1 << 56

// Returns each reason's calls from a position up to a stretch's edge. They count against it if the
// edge comes first.
inline fn counts_up_to(log: Sequence, ids: [Id], position: Size, edge: Int) -> List<Difference> {
  require position <= log.calls, edge >= 0
  claim result.size == ids.size
    and every k, id in ids { result[k] == log.calls_for(id, position, edge) }

  end = min(edge, log.calls)
  sign = (end - position).sign()
  log.count_each(ids, min(position, end), max(position, end)).map(count => Difference(sign * count))
}

inline fn nearest_stretch(position: Size, bits: StretchBits) -> Size {
  (position + (1 << (bits - 1))) >> bits
}

inline fn report(edit found: List<Found>, id: Id, count: Int, cutoff: Size) {
  claim found == if count > cutoff { old found + [Found { id, count }] } else { old found }

  if count > cutoff { found.push(Found { id, count }) }
}

// Where a reason is in a list, or else the list's size.
spec fn place_of(entries: [Entry], id: Id) -> Int {
  opaque

  claim 0 <= result <= entries.size and (result == entries.size or entries[result].id == id)
  claim every k in 0..result { entries[k].id != id }

  entries.find_where(entry => entry.id == id) else entries.size
}

// Whether each reason that has more than `cutoff` of the calls `from..to` is listed once, in the
// part of the list that's read, and the ledger can count all that are listed.
spec fn has_winners(
  entries: [Entry],
  log: Sequence,
  counts: Ledger,
  from: Int,
  to: Int,
  cutoff: Int,
) -> Bool {
  opaque

  is_largest_first(entries)
    and (every k, entry in entries {
      place_of(entries, entry.id) == k and counts.follows(entry.id, entry.column, from, to)
    })
    and every id: Id {
      log.calls_for(id, from, to) <= cutoff
        or (place_of(entries, id) < entries.size and entries[place_of(entries, id)].count > cutoff)
    }
}

// Whether the winners among the first `read_to` candidates have been found, apart from those that
// are waiting. Each of those has a bit, and the lowest is for the candidate `first`.
spec fn is_checked(
  found: [Found],
  log: Sequence,
  entries: [Entry],
  from: Int,
  to: Int,
  cutoff: Int,
  read_to: Int,
  first: Int,
  waiting: u64,
) -> Bool {
  log.are_counted(found, from, to, cutoff)
    and (every k in 0..64 { not has_bit(waiting, k) or first + k < read_to })
    and every id: Id {
      place = place_of(entries, id)
      times_listed(found, id) == Int(
        log.calls_for(id, from, to) > cutoff
          and place < read_to
          and not has_bit(waiting, place - first)
      )
    }
}

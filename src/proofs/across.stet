// The lemmas for across.stet.

part of shelf

// A reason's calls in a range are those in each slot.
proof fn adds_up(log: Shelf, reason: Reason, from: Size, to: Size) {
  require from <= to <= log.calls
  claim log.reasons[from..to].count_of(reason) == total(k => log.count_in(k, reason, from, to))

  counting.counts_slice(log.reasons, reason, from, to)

  // Each slot ends where the next starts, so the differences cancel.
  counts_slot(log, 0, reason, from, to)
  if log.slots.size > 1 { counts_slot(log, 1, reason, from, to) }
  if log.slots.size > 2 { counts_slot(log, 2, reason, from, to) }
}

proof fn counts_slot(log: Shelf, number: Int, reason: Reason, from: Size, to: Size) {
  spec slot = log.slots[number]
  spec start = max(min(slot.from, to), from)
  spec end = max(min(slot.to, to), from)

  require from <= to <= log.calls, 0 <= number < log.slots.size

  claim log.count_in(number, reason, from, to)
    == counting.occurrences(log.reasons, reason, end)
      - counting.occurrences(log.reasons, reason, start)

  counting.counts_slice(log.reasons, reason, start, end)
}

// A reason that's within each slot's limit is within the whole range's.
proof fn limits_add_up(log: Shelf, share: Share, from: Size, to: Size) {
  require from <= to <= log.calls
  claim total(k => log.limit_in(k, share, from, to)) <= (to - from) * share.part / share.whole

  (first, second, third) =
    (log.size_in(0, from, to), log.size_in(1, from, to), log.size_in(2, from, to))
  prove first + second + third == to - from
}

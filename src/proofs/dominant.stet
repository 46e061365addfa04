// The lemmas for dominant.stet.

part of dominant

// What's found by id is right by reason, since each reason has one id.
proof fn names_the_winners(
  index: Index,
  found: [Found],
  tallies: [Tally],
  from: Int,
  to: Int,
  cutoff: Int,
) {
  spec log = index.sequence
  spec calls = index.reasons[from..to]

  require 0 <= from <= to <= index.calls,
    cutoff >= 0,
    log.is_answer(found, from, to, cutoff),
    tallies.size == found.size
  require every k, one in found { is_tally_of(tallies[k], one, log.reasons) }

  claim every tally in tallies { tally.count == calls.count_of(tally.reason) }
  claim every reason: Reason {
    tallies.count(tally => tally.reason == reason) == Int(calls.count_of(reason) > cutoff)
  }

  prove every k in 0..tallies.size { tallies[k].count == calls.count_of(tallies[k].reason) } by {
    counts_by_reason(index, found[k].id, from, to)
  }

  prove every reason: Reason {
    tallies.count(tally => tally.reason == reason) == Int(calls.count_of(reason) > cutoff)
  } by {
    names_if_winner(index, found, tallies, from, to, cutoff, reason)
  }
}

proof fn names_if_winner(
  index: Index,
  found: [Found],
  tallies: [Tally],
  from: Int,
  to: Int,
  cutoff: Int,
  reason: Reason,
) {
  spec log = index.sequence

  require 0 <= from <= to <= index.calls,
    cutoff >= 0,
    log.is_answer(found, from, to, cutoff),
    tallies.size == found.size
  require every k, one in found { is_tally_of(tallies[k], one, log.reasons) }

  claim tallies.count(tally => tally.reason == reason)
    == Int(index.reasons[from..to].count_of(reason) > cutoff)

  if log.ids.find_where(id => log.reasons.get(id) == reason) is some(position) {
    id = log.ids[position]
    counts_by_reason(index, id, from, to)
    is_named_as_listed(found, tallies, log.reasons, id)
  }
}

proof fn counts_by_reason(index: Index, id: Id, from: Int, to: Int) {
  spec log = index.sequence

  require 0 <= from <= to <= index.calls, id < log.reasons.size

  claim index.reasons[from..to].count_of(log.reasons[id]) == log.calls_for(id, from, to)

  calls = index.reasons[from..to]
  counting.counts_agree(log.ids, id, from, calls, log.reasons[id], to - from)
}

proof fn is_named_as_listed(found: [Found], tallies: [Tally], reasons: [Reason], id: Id) {
  require alphabet.are_distinct(reasons), id < reasons.size, tallies.size == found.size
  require every k, one in found { is_tally_of(tallies[k], one, reasons) }
  claim tallies.count(tally => tally.reason == reasons[id]) == times_listed(found, id)
  decreases found.size

  if found.size > 0 {
    is_named_as_listed(found[..found.size - 1], tallies[..found.size - 1], reasons, id)
  }
}

spec fn is_tally_of(tally: Tally, one: Found, reasons: [Reason]) -> Bool {
  reasons.get(one.id) == tally.reason and tally.count == one.count
}

proof fn period_is_range(
  times: [Moment],
  reasons: [Reason],
  start: Moment,
  end: Moment,
  from: Int,
  to: Int,
) {
  require times.size == reasons.size, start <= end
  require timeline.is_position(times, start, from), timeline.is_position(times, end, to)
  claim from <= to and calls_between(times, reasons, start, end) == reasons[from..to]

  keeps_range(times, start, end, from, to, times.size)
}

proof fn keeps_range(times: [Moment], start: Moment, end: Moment, from: Int, to: Int, calls: Int) {
  require 0 <= calls <= times.size, 0 <= from <= to
  require every call in 0..times.size { (start <= times[call] < end) == (from <= call < to) }
  claim range_list(0, calls).filter(call => start <= times[call] < end)
    == range_list(min(from, calls), min(to, calls))
  decreases calls

  if calls > 0 { keeps_range(times, start, end, from, to, calls - 1) }
}

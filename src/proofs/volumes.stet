// The lemmas for volumes.stet.

part of volumes

// What's found by id is right by reason, since each reason has one id.
proof fn names_the_winners(
  volume: Volume,
  found: [Found],
  tallies: [Tally],
  from: Int,
  to: Int,
  cutoff: Int,
) {
  spec log = volume.sequence
  spec calls = volume.reasons[from..to]

  require 0 <= from <= to <= volume.calls,
    cutoff >= 0,
    log.is_answer(found, from, to, cutoff),
    tallies.size == found.size
  require every k, one in found { is_tally_of(tallies[k], one, log.reasons) }

  claim every tally in tallies { tally.count == calls.count_of(tally.reason) }
  claim every reason: Reason {
    tallies.count(tally => tally.reason == reason) == Int(calls.count_of(reason) > cutoff)
  }

  prove every k in 0..tallies.size { tallies[k].count == calls.count_of(tallies[k].reason) } by {
    counts_by_reason(volume, found[k].id, from, to)
  }

  prove every reason: Reason {
    tallies.count(tally => tally.reason == reason) == Int(calls.count_of(reason) > cutoff)
  } by {
    names_if_winner(volume, found, tallies, from, to, cutoff, reason)
  }
}

proof fn names_if_winner(
  volume: Volume,
  found: [Found],
  tallies: [Tally],
  from: Int,
  to: Int,
  cutoff: Int,
  reason: Reason,
) {
  spec log = volume.sequence

  require 0 <= from <= to <= volume.calls,
    cutoff >= 0,
    log.is_answer(found, from, to, cutoff),
    tallies.size == found.size
  require every k, one in found { is_tally_of(tallies[k], one, log.reasons) }

  claim tallies.count(tally => tally.reason == reason)
    == Int(volume.reasons[from..to].count_of(reason) > cutoff)

  if log.ids.find_where(id => log.reasons.get(id) == reason) is some(position) {
    id = log.ids[position]
    counts_by_reason(volume, id, from, to)
    is_named_as_listed(found, tallies, log.reasons, id)
  }
}

proof fn counts_by_reason(volume: Volume, id: Id, from: Int, to: Int) {
  spec log = volume.sequence

  require 0 <= from <= to <= volume.calls, id < log.reasons.size

  claim volume.reasons[from..to].count_of(log.reasons[id]) == log.calls_for(id, from, to)

  calls = volume.reasons[from..to]
  counting.counts_agree(log.ids, id, from, calls, log.reasons[id], to - from)
}

proof fn is_named_as_listed(found: [Found], tallies: [Tally], reasons: [Reason], id: Id) {
  require alphabet.are_distinct(reasons), id < reasons.size, tallies.size == found.size
  require every k, one in found { is_tally_of(tallies[k], one, reasons) }
  claim tallies.count(tally => tally.reason == reasons[id]) == times_listed(found, id)
  decreases found.size

  if found.size > 0 {
    is_named_as_listed(found[..found.size - 1], tallies[..found.size - 1], reasons, id)
  }
}

spec fn is_tally_of(tally: Tally, one: Found, reasons: [Reason]) -> Bool {
  reasons.get(one.id) == tally.reason and tally.count == one.count
}

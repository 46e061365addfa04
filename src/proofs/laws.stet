// The lemmas for laws.stet.

part of dominant

// Calls that are in order of time are settled by those at each time.
proof fn same_at_each_time(
  times: [Moment],
  reasons: [Reason],
  other_times: [Moment],
  other_reasons: [Reason],
) {
  require times.size == reasons.size, other_times.size == other_reasons.size
  require in_order(times, 0, times.size), in_order(other_times, 0, other_times.size)
  require every time: Moment {
    calls_at(times, reasons, time) == calls_at(other_times, other_reasons, time)
  }

  claim times == other_times and reasons == other_reasons
  decreases times.size

  (last, other_last) = (times.size - 1, other_times.size - 1)
  if last >= 0 { has_no_later_end(times, reasons, other_times, other_reasons) }
  if other_last >= 0 { has_no_later_end(other_times, other_reasons, times, reasons) }
  if last >= 0 {
    drops_last(times, reasons, times[last])
    drops_last(other_times, other_reasons, times[last])
    prove every time: Moment {
      calls_at(times[..last], reasons[..last], time)
        == calls_at(other_times[..other_last], other_reasons[..other_last], time)
    } by {
      drops_last(times, reasons, time)
      drops_last(other_times, other_reasons, time)
    }

    same_at_each_time(
      times[..last],
      reasons[..last],
      other_times[..other_last],
      other_reasons[..other_last],
    )
  }
}

proof fn drops_last(times: [Moment], reasons: [Reason], time: Moment) {
  spec last = times.size - 1

  require 0 < times.size == reasons.size

  claim calls_at(times, reasons, time)
    == calls_at(times[..last], reasons[..last], time)
      + if times[last] == time { [reasons[last]] } else { [] }

  is_one_time(times, reasons, time)
}

// Other calls that have the same ones at the latest time can't end earlier.
proof fn has_no_later_end(
  times: [Moment],
  reasons: [Reason],
  other_times: [Moment],
  other_reasons: [Reason],
) {
  spec end = times[times.size - 1]

  require 0 < times.size == reasons.size, other_times.size == other_reasons.size
  require in_order(other_times, 0, other_times.size)
  require calls_at(times, reasons, end) == calls_at(other_times, other_reasons, end)

  claim other_times.size > 0 and end <= other_times[other_times.size - 1]
}

// Tallies that are in order, with no reason twice, are settled by which they are.
proof fn same_in_order(these: [Tally], those: [Tally]) {
  require are_in_order(these), are_in_order(those)
  require (every tally in these { those.has(tally) }) and every tally in those { these.has(tally) }
  require every reason: Reason {
    these.count(tally => tally.reason == reason) <= 1
      and those.count(tally => tally.reason == reason) <= 1
  }

  claim these == those
  decreases these.size

  if these.size > 0 {
    prove those.size > 0 and these[these.size - 1] == those[those.size - 1]
    same_in_order(these[..these.size - 1], those[..those.size - 1])
  }
}

// The lemmas for adding.stet, and for `CallLog.add`.

part of dominant

// The calls from `low` microseconds up to `high`. Both a period and a single time are such a range.
spec fn within(times: [Moment], reasons: [Reason], low: Int, high: Int) -> [Reason] {
  require times.size == reasons.size
  decreases times.size

  if times.is_empty() { return [] }

  last = times.size - 1
  earlier = within(times[..last], reasons[..last], low, high)
  if low <= times[last].micros() < high { earlier + [reasons[last]] } else { earlier }
}

// What merging does for each time and each period.
proof fn adds_batch(
  times: [Moment],
  reasons: [Reason],
  batch_times: [Moment],
  batch_reasons: [Reason],
) {
  spec all_times = merged(times, times, batch_times, batch_times)
  spec all_reasons = merged(times, reasons, batch_times, batch_reasons)

  require times.size == reasons.size, batch_times.size == batch_reasons.size
  require in_order(batch_times, 0, batch_times.size)

  claim every time: Moment {
    calls_at(all_times, all_reasons, time)
      == calls_at(times, reasons, time) + calls_at(batch_times, batch_reasons, time)
  } by {
    // All three lists are put in terms of `within`.
    is_one_time(times, reasons, time)
    is_one_time(batch_times, batch_reasons, time)
    is_one_time(all_times, all_reasons, time)
    merges_one_time(times, reasons, batch_times, batch_reasons, time.micros())
  }

  claim every start: Moment {
    every end: Moment {
      are_same_calls(
        calls_between(all_times, all_reasons, start, end),
        calls_between(times, reasons, start, end)
          + calls_between(batch_times, batch_reasons, start, end),
      )
    }
  } by {
    // The same goes for a period.
    is_period(times, reasons, start, end)
    is_period(batch_times, batch_reasons, start, end)
    is_period(all_times, all_reasons, start, end)
    merges_range(times, reasons, batch_times, batch_reasons, start.micros(), end.micros())
  }
}

proof fn merges_range(
  times: [Moment],
  reasons: [Reason],
  batch_times: [Moment],
  batch_reasons: [Reason],
  low: Int,
  high: Int,
) {
  require times.size == reasons.size, batch_times.size == batch_reasons.size
  claim are_same_calls(
    within(
      merged(times, times, batch_times, batch_times),
      merged(times, reasons, batch_times, batch_reasons),
      low,
      high,
    ),
    within(times, reasons, low, high) + within(batch_times, batch_reasons, low, high),
  )
  decreases times.size + batch_times.size

  (last, batch_last) = (times.size - 1, batch_times.size - 1)
  if batch_last >= 0 {
    if last >= 0 and times[last] > batch_times[batch_last] {
      merges_range(times[..last], reasons[..last], batch_times, batch_reasons, low, high)
    } else {
      merges_range(
        times,
        reasons,
        batch_times[..batch_last],
        batch_reasons[..batch_last],
        low,
        high,
      )
    }
  }
}

proof fn merges_one_time(
  times: [Moment],
  reasons: [Reason],
  batch_times: [Moment],
  batch_reasons: [Reason],
  at: Int,
) {
  require times.size == reasons.size, batch_times.size == batch_reasons.size
  require in_order(batch_times, 0, batch_times.size)
  claim within(
    merged(times, times, batch_times, batch_times),
    merged(times, reasons, batch_times, batch_reasons),
    at,
    at + 1,
  ) == within(times, reasons, at, at + 1) + within(batch_times, batch_reasons, at, at + 1)
  decreases times.size + batch_times.size

  (last, batch_last) = (times.size - 1, batch_times.size - 1)
  if batch_last >= 0 {
    if last >= 0 and times[last] > batch_times[batch_last] {
      merges_one_time(times[..last], reasons[..last], batch_times, batch_reasons, at)
      if times[last].micros() == at { has_none_later(batch_times, batch_reasons, at, at + 1) }
    } else {
      merges_one_time(times, reasons, batch_times[..batch_last], batch_reasons[..batch_last], at)
    }
  }
}

proof fn has_none_later(times: [Moment], reasons: [Reason], low: Int, high: Int) {
  require times.size == reasons.size, in_order(times, 0, times.size)
  require times.is_empty() or times[times.size - 1].micros() < low
  claim within(times, reasons, low, high).is_empty()
  decreases times.size

  if times.size > 0 {
    has_none_later(times[..times.size - 1], reasons[..times.size - 1], low, high)
  }
}

proof fn ascends(times: [Moment]) {
  require in_order(times, 0, times.size)
  claim every time in times { times[0] <= time }
}

proof fn is_one_time(times: [Moment], reasons: [Reason], time: Moment) {
  require times.size == reasons.size
  claim calls_at(times, reasons, time) == within(times, reasons, time.micros(), time.micros() + 1)

  prove every calls in 0..=times.size {
    range_list(0, calls).filter(call => times[call] == time).map(call => reasons[call])
      == within(times[..calls], reasons[..calls], time.micros(), time.micros() + 1)
  }
}

proof fn is_period(times: [Moment], reasons: [Reason], start: Moment, end: Moment) {
  require times.size == reasons.size
  claim calls_between(times, reasons, start, end)
    == within(times, reasons, start.micros(), end.micros())

  prove every calls in 0..=times.size {
    range_list(0, calls).filter(call => start <= times[call] < end).map(call => reasons[call])
      == within(times[..calls], reasons[..calls], start.micros(), end.micros())
  }
}

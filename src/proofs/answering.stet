// The lemmas for answering.stet.

part of dominant

import ../timeline

proof fn period_is_range(
  times: [Moment],
  reasons: [Reason],
  start: Moment,
  end: Moment,
  from: Int,
  to: Int,
) {
  require times.size == reasons.size, start <= end
  require timeline.is_position(times, start, from), timeline.is_position(times, end, to)
  claim from <= to and calls_between(times, reasons, start, end) == reasons[from..to]

  keeps_range(times, start, end, from, to, times.size)
}

proof fn keeps_range(times: [Moment], start: Moment, end: Moment, from: Int, to: Int, calls: Int) {
  require 0 <= calls <= times.size, 0 <= from <= to
  require every call in 0..times.size { (start <= times[call] < end) == (from <= call < to) }
  claim range_list(0, calls).filter(call => start <= times[call] < end)
    == range_list(min(from, calls), min(to, calls))
  decreases calls

  if calls > 0 { keeps_range(times, start, end, from, to, calls - 1) }
}

// What's short at a share is short at any smaller one, such as the limit, or `number - 1` calls.
proof fn short_by_number(searched: Size, number: Int, calls: Size, asked: Share, limit: Share) {
  require number >= 1, calls > 0, asked.is_at_least(limit), is_short(searched, asked)
  require not asked.is_exceeded_by(min(number - 1, calls), calls)
  claim may_search(searched, number, calls, limit)

  if searched > 8192 {
    prove 256 * (number - 1) < calls
    prove searched * limit.part * asked.whole <= searched * asked.part * limit.whole
  }
}

// The steps that the queries share, from a period to its answer.

part of dominant

// Returns the positions of a period's calls, and starts to fetch the memory for a query of them.
inline fn CallLog.range_of(self, start: Moment, end: Moment) -> (Size, Size) fails BackwardPeriod {
  claim succeeds == (start <= end)
  claim if succeeds {
    result.0 <= result.1 <= @index.calls
      and @calls_between(start, end) == @index.reasons[result.0..result.1]
  }

  if end < start { fail BackwardPeriod { start, end } }
  (near_start, near_end) = (@calendar.guess(start), @calendar.guess(end))
  @index.shelf.prefetch(near_start.position, near_end.position)
  (from, to) = (@calendar.calls_before(near_start), @calendar.calls_before(near_end))
  proof period_is_range(@calendar.times, @index.reasons, start, end, from, to)
  (from, to)
}

inline fn Index.answer_by_number(self, number: Int, from: Size, to: Size) -> Answer
    fails NumberTooSmall {
  require number >= 1, from <= to <= @calls
  claim if is_too_small(number, to - from, @smallest_share) {
    fails NumberTooSmall { smallest, limit, .. }
      and limit == @smallest_share
      and is_smallest_number(smallest, to - from, limit)
  } else {
    succeeds and result.is_right_for_number(@reasons[from..to], number)
  }

  claim before Sequence.search(_, first, last, _) {
    may_search(last - first, number, to - from, @smallest_share)
  }

  claim Sequence.search.calls.size <= 3
  claim never panics
  claim terminates

  (calls, limit) = (to - from, @smallest_share)
  smallest = if calls <= short_period { 1 } else { limit.cutoff(calls) + 1 }
  if number < smallest { fail NumberTooSmall { number, smallest, calls, limit } }
  asked = share.for_number(number, calls, limit)
  prove every searched: Size {
    not is_short(searched, asked) or may_search(searched, number, calls, limit)
  } by {
    if calls > short_period and is_short(searched, asked) {
      short_by_number(searched, number, calls, asked, limit)
    }
  }

  @answer(asked, from, to)
}

inline fn Index.answer(self, asked: Share, from: Size, to: Size) -> Answer {
  require from <= to <= @calls
  proved require asked.is_at_least(@smallest_share) or to - from <= short_period
  claim result.is_right_for(@reasons[from..to], asked)
  claim @has_grown() or is_short(to - from, asked) or Sequence.search never called
  claim before Sequence.search(_, first, last, _) { is_short(last - first, asked) }
  claim Sequence.search.calls.size <= 3

  var reasons = @shelf.winners(asked, from, to)
  put_in_order(edit reasons)
  Answer { calls: to - from, reasons }
}

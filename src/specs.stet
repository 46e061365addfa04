// The words that the claims in dominant.stet are written in. None of this runs. It has to stay
// apart from the code that it judges, or one slip would change both.

part of dominant

// What the claims promise of an answer, given the reason for each of its period's calls.
pub spec fn Answer.is_right_for(self, calls: [Reason], share: Share) -> Bool {
  // A reason is named once if it's strictly above the share, and otherwise not at all.
  names_just_the_winners = every reason: Reason {
    @reasons.count(tally => tally.reason == reason)
      == Int(calls.count_of(reason) * share.whole > share.part * calls.size)
  }

  has_exact_counts = every tally in @reasons { tally.count == calls.count_of(tally.reason) }
  @calls == calls.size and names_just_the_winners and has_exact_counts and are_in_order(@reasons)
}

// The same, for a question by number.
pub spec fn Answer.is_right_for_number(self, calls: [Reason], number: Int) -> Bool {
  // A reason is named once if it has that number of calls or more, and otherwise not at all.
  names_just_the_winners = every reason: Reason {
    @reasons.count(tally => tally.reason == reason) == Int(calls.count_of(reason) >= number)
  }

  has_exact_counts = every tally in @reasons { tally.count == calls.count_of(tally.reason) }
  @calls == calls.size and names_just_the_winners and has_exact_counts and are_in_order(@reasons)
}

// Whether a positive number is refused for a period of so many calls. The lists only have the
// reasons that are strictly above the limit, and a long period would be too slow to read in full.
pub spec fn is_too_small(number: Int, calls: Int, limit: Share) -> Bool {
  calls > 8192 and number * limit.whole <= limit.part * calls
}

pub spec fn is_smallest_number(number: Int, calls: Int, limit: Share) -> Bool {
  is_too_small(number - 1, calls, limit) and not is_too_small(number, calls, limit)
}

// Whether a question for a number of `calls` may search so many of them. Both the limit and the
// share that the number stands for have to allow it.
pub spec fn may_search(searched: Int, number: Int, calls: Int, limit: Share) -> Bool {
  min(searched, calls) <= 8192
    or (is_short(searched, limit)
      and 256 * (number - 1) < calls
      and searched * (number - 1) < 512 * calls)
}

pub spec fn are_in_order(reasons: [Tally]) -> Bool {
  every later, second in reasons {
    every earlier in 0..later {
      first = reasons[earlier]
      first.count > second.count or (first.count == second.count and first.reason <= second.reason)
    }
  }
}

// Whether each reason has as many of these calls as of those.
pub spec fn are_same_calls(these: [Reason], those: [Reason]) -> Bool {
  these.size == those.size
    and every reason: Reason { these.count_of(reason) == those.count_of(reason) }
}

// The reason for each call that a log has from `start` up to, but not including, `end`.
pub spec fn CallLog.calls_between(self, start: Moment, end: Moment) -> [Reason] {
  calls_between(@calendar.times, @index.reasons, start, end)
}

pub spec fn calls_between(
  times: [Moment],
  reasons: [Reason],
  start: Moment,
  end: Moment,
) -> [Reason] {
  require times.size == reasons.size

  range_list(0, times.size).filter(call => start <= times[call] < end).map(call => reasons[call])
}

// The reason for each call that a log has at just this time, in the order of their positions.
pub spec fn CallLog.calls_at(self, time: Moment) -> [Reason] {
  calls_at(@calendar.times, @index.reasons, time)
}

pub spec fn calls_at(times: [Moment], reasons: [Reason], time: Moment) -> [Reason] {
  require times.size == reasons.size

  range_list(0, times.size).filter(call => times[call] == time).map(call => reasons[call])
}

// Whether the calls are kept in more than one volume.
pub spec fn Index.has_grown(self) -> Bool { @shelf.slots.size > 1 }

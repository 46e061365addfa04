// Claims about two logs or two answers, where those in dominant.stet are each about one call.

part of dominant

// However their calls were split into batches, and however late they came, two logs with the same
// calls have them at the same positions, and in the same periods.
pub proof fn batches_dont_matter(grown: CallLog, built: CallLog) {
  require every time: Moment { grown.calls_at(time) == built.calls_at(time) }
  claim grown.index.reasons == built.index.reasons
  claim every start: Moment {
    every end: Moment {
      grown.calls_between(start, end) == built.calls_between(start, end)
    }
  }

  same_at_each_time(
    grown.calendar.times, grown.index.reasons, built.calendar.times, built.index.reasons,
  )
}

// The same calls get the same answer, since only one is right.
pub proof fn one_answer_is_right(one: Answer, other: Answer, calls: [Reason], share: Share) {
  require one.is_right_for(calls, share), other.is_right_for(calls, share)
  claim one == other

  same_in_order(one.reasons, other.reasons)
}

pub proof fn one_answer_is_right_for_number(
  one: Answer,
  other: Answer,
  calls: [Reason],
  number: Int,
) {
  require one.is_right_for_number(calls, number), other.is_right_for_number(calls, number)
  claim one == other

  same_in_order(one.reasons, other.reasons)
}

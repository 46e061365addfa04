// What a call can be refused with, each refusal's message, and the checks that several calls share.
// `NotAShare` is in share.stet, and `OutOfOrder` in ticks.stet.

part of dominant

pub data ShareTooSmall { asked: Share, limit: Share }
pub data NotPositive { number: Int }

// `smallest` is the least that a period of so many `calls` can be asked for.
pub data NumberTooSmall { number: Int, smallest: Int, calls: Int, limit: Share }
pub data BadRange { from: Int, to: Int, calls: Int }
pub data BackwardPeriod { start: Moment, end: Moment }
pub data UnequalLists { times: Int, reasons: Int }

ShareTooSmall is Shown {
  fn text(self) -> Text {
    "a share of {@asked} is too small: the index was built for shares of {@limit} or more"
  }
}

NotPositive is Shown {
  fn text(self) -> Text { "the number of calls has to be 1 or more, and not {@number}" }
}

NumberTooSmall is Shown {
  fn text(self) -> Text {
    "{@number} is too few of {@calls} calls: the index only lists reasons that are above {@limit} "
      + "of a period, so ask for at least {@smallest}"
  }
}

BadRange is Shown {
  fn text(self) -> Text {
    "{@from}..{@to} isn't a range within the index's {@calls} calls"
  }
}

BackwardPeriod is Shown {
  fn text(self) -> Text { "the period ends at {@end}, before it starts at {@start}" }
}

UnequalLists is Shown {
  fn text(self) -> Text {
    "each call needs a time and a reason, but there are {@times} and {@reasons}"
  }
}

fn check_sizes(times: [Moment], reasons: [Reason]) fails UnequalLists {
  if times.size != reasons.size {
    fail UnequalLists { times: times.size, reasons: reasons.size }
  }
}

fn check_positive(number: Int) fails NotPositive {
  if number <= 0 { fail NotPositive { number } }
}

fn Index.check_share(self, asked: Share) fails ShareTooSmall {
  if asked.is_smaller_than(@smallest_share) { fail ShareTooSmall { asked, limit: @smallest_share } }
}

inline fn Index.check_range(self, from: Int, to: Int) fails BadRange {
  claim succeeds == (0 <= from <= to <= @calls)

  if not (0 <= from <= to <= @calls) { fail BadRange { from, to, calls: @calls } }
}

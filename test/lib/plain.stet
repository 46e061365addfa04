// The plain version that the full-size scripts compare the package with.
import dominant { Answer, Reason, Tally }

pub fn scan(
  times: [Moment],
  reasons: [Reason],
  part: Int,
  whole: Int,
  start: Moment,
  end: Moment,
) -> Answer {
  inside =
    reasons[times.partition_point(time => time < start)..times.partition_point(time => time < end)]
  var counts = Map<Reason, Int>()
  for reason in inside { counts.increment(reason) }
  above = counts
    .map((reason, count) => Tally { reason, count })
    .filter(tally => whole * tally.count > part * inside.size)
  Answer { calls: inside.size, reasons: above.sorted_by(tally => (-tally.count, tally.reason)) }
}

// `all` has to name every reason with so many calls, as a scan at a share of 0 does.
pub fn at_least(all: Answer, number: Int) -> Answer {
  Answer { calls: all.calls, reasons: all.reasons.filter(tally => tally.count >= number) }
}

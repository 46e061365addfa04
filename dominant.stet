// Names every reason that makes up more than a chosen share of the calls in any period.
//
// A query reads one short list of candidates, and counts each of them in the compressed log. So its
// cost depends on the share, and hardly on the length of the period.

pub module

import cpu/simd512
import ./src/alphabet
import ./src/candidates { Candidates }
import ./src/sequence { Sequence }
import ./src/share
import ./src/ticks
import ./src/timeline { Timeline }

pub type Reason = alphabet.Reason
pub type Share = share.Share
pub type NotAShare = share.NotAShare
pub type OutOfOrder = ticks.OutOfOrder

pub data Tally { reason: Reason, count: Int }

// `calls` counts all of the period's calls. `reasons` has the most common first, and among equal
// counts, the lowest code.
pub data Answer { calls: Int, reasons: List<Tally> }

pub data ShareTooSmall { asked: Share, limit: Share }
pub data BadRange { from: Int, to: Int, calls: Int }
pub data BackwardPeriod { start: Moment, end: Moment }
pub data UnequalLists { times: Int, reasons: Int }

ShareTooSmall is Shown {
  fn text(self) -> Text {
    "a share of {@asked} is too small: the index was built for shares of {@limit} or more"
  }
}

BadRange is Shown {
  fn text(self) -> Text {
    "{@from}..{@to} isn't a range within the index's {@calls} calls"
  }
}

BackwardPeriod is Shown {
  fn text(self) -> Text { "the period ends at {@end}, before it starts at {@start}" }
}

UnequalLists is Shown {
  fn text(self) -> Text {
    "each call needs a time and a reason, but there are {@times} and {@reasons}"
  }
}

// Answers for a period of time. If the calls have no times, use an Index.
pub type CallLog { pub readonly index: Index, timeline: Timeline }

// Builds a log that can be asked about `smallest_share` or any larger one. Call i came at
// `times[i]` for `reasons[i]`. The times have to be in order, and may repeat. Neither list is
// needed afterward.
pub fn CallLog.new(times: [Moment], reasons: [Reason], smallest_share: Share) -> CallLog
    fails UnequalLists | OutOfOrder {
  claim succeeds
    == (times.size == reasons.size and every i in 1..times.size { times[i - 1] <= times[i] })
  claim (fails UnequalLists) == (times.size != reasons.size)
  claim if succeeds { result.index.smallest_share == smallest_share }

  if times.size != reasons.size {
    fail UnequalLists { times: times.size, reasons: reasons.size }
  }

  line = Timeline.new(times)
  CallLog { index: Index.new(reasons, smallest_share), timeline: line }
}

// Returns the reasons that are strictly above a share of the calls from `start` up to, but not
// including, `end`. The period may reach beyond the log's first or last call.
pub simd fn CallLog.above(self, asked: Share, start: Moment, end: Moment) -> Answer
    fails ShareTooSmall | BackwardPeriod {
  claim if asked.is_smaller_than(@index.smallest_share) {
    fails ShareTooSmall { limit, .. } and limit == @index.smallest_share
  } else if start <= end {
    succeeds
  } else {
    fails BackwardPeriod
  }

  simd512.enable()
  @index.check_share(asked)
  if end < start { fail BackwardPeriod { start, end } }
  (near_start, near_end) = (@timeline.guess(start), @timeline.guess(end))
  @index.prefetch(near_start.position, near_end.position)
  @index.answer(asked, @timeline.calls_before(near_start), @timeline.calls_before(near_end))
}

// Returns about how much memory the log holds, with its index.
pub fn CallLog.size_in_bytes(self) -> Int { @index.size_in_bytes() + @timeline.size_in_bytes() }

// Answers for a range of calls, by their positions in the log.
pub type Index {
  pub readonly calls: Size,
  pub readonly smallest_share: Share,
  sequence: Sequence,
  tiers: List<Candidates>,
}

// Builds an index that can be asked about `smallest_share` or any larger one. It doesn't need the
// list of reasons afterward.
pub fn Index.new(reasons: [Reason], smallest_share: Share) -> Index {
  claim result.calls == reasons.size and result.smallest_share == smallest_share

  stored = Sequence.new(reasons)
  tiers = candidates.tiers_for(smallest_share, stored.reasons.size, reasons.size)
    .map(((tile_bits, listed_share)) => Candidates.new(stored, listed_share, tile_bits))
  Index { calls: reasons.size, smallest_share, sequence: stored, tiers }
}

// Returns the reasons that are strictly above a share of the calls from position `from` up to, but
// not including, `to`. Positions start at 0.
pub simd fn Index.above(self, asked: Share, from: Int, to: Int) -> Answer
    fails ShareTooSmall | BadRange {
  claim if asked.is_smaller_than(@smallest_share) {
    fails ShareTooSmall { limit, .. } and limit == @smallest_share
  } else if 0 <= from <= to <= @calls {
    succeeds and result.calls == to - from
  } else {
    fails BadRange
  }

  simd512.enable()
  @check_share(asked)
  if not (0 <= from <= to <= @calls) { fail BadRange { from, to, calls: @calls } }
  @prefetch(from, to)
  @answer(asked, from, to)
}

// Returns about how much memory the index holds.
pub fn Index.size_in_bytes(self) -> Int {
  @sequence.size_in_bytes() + @tiers.sum(tier => tier.size_in_bytes())
}

fn Index.check_share(self, asked: Share) fails ShareTooSmall {
  if asked.is_smaller_than(@smallest_share) { fail ShareTooSmall { asked, limit: @smallest_share } }
}

// Starts to fetch the memory for a query of about the calls `from..to`.
inline fn Index.prefetch(self, from: Size, to: Size) {
  @sequence.prefetch(from)
  @sequence.prefetch(to)
  if @tiers.first() is some(tier) and tier.prefetch(from, to) { return }
  @sequence.prefetch_peaks(from)
}

inline fn Index.answer(self, asked: Share, from: Size, to: Size) -> Answer {
  require from <= to <= @calls
  proved require not asked.is_smaller_than(@smallest_share)

  cutoff = asked.cutoff(to - from)
  var answer = Answer { calls: to - from, reasons: [] }
  answer.reasons.reserve_exact(8)  // Few answers have more.
  for tier in @tiers {
    block = tier.block_for(from, to, cutoff) else continue
    for one in tier.verify(@sequence, block, from, to, cutoff) {
      answer.reasons.push(Tally { reason: @sequence.reasons[one.id], count: one.count })
    }

    answer.put_in_order()
    return answer
  }

  // Lists for periods this short would take more room than the log itself.
  for one in @sequence.search(from, to, cutoff) {
    answer.reasons.push(Tally { reason: @sequence.reasons[one.id], count: one.count })
  }

  answer.put_in_order()
  answer
}

// The reasons come nearly in order, and are usually few, which suits an insertion sort.
inline fn Answer.put_in_order(edit self) {
  if @reasons.size > 32 { return @reasons.sort_with(comes_before) }

  for next in 1..@reasons.size {
    tally = @reasons[next]
    var place = next
    while place > 0 and comes_before(tally, @reasons[place - 1]) {
      @reasons[place] = @reasons[place - 1]
      place -= 1
    }

    @reasons[place] = tally
  }
}

inline fn comes_before(a: Tally, b: Tally) -> Bool {
  (a.count > b.count) | ((a.count == b.count) & (a.reason < b.reason))
}

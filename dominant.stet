// Names every reason that makes up more than a chosen share of the calls in any period, or that
// has at least a chosen number of them.
//
// A query reads one short list of candidates, and counts each of them in the compressed log. So its
// cost depends on the share, and hardly on the length of the period.
//
// This file has the public calls, each with its claims. The words in those, such as `is_right_for`,
// are defined in src/specs.stet, and what a call can fail with is in src/refusals.stet.

pub module

part src/refusals, src/specs, src/laws, src/answering, src/ordering, src/adding
part src/proofs/laws, src/proofs/answering, src/proofs/adding

import cpu/simd512
import ./src/alphabet
import ./src/bytes_per
import ./src/calendar { Calendar }
import ./src/footprint
import ./src/limits { Count }
import ./src/merging { merged }
import ./src/sequence { Sequence }
import ./src/share
import ./src/shelf { Shelf }
import ./src/ticks { Tick, in_order }
import ./src/tiers { is_short, short_period }
import ./src/volumes

pub type Reason = alphabet.Reason
pub type Share = share.Share
pub type NotAShare = share.NotAShare
pub type OutOfOrder = ticks.OutOfOrder

// A `reason`, and its `count` of calls.
pub type Tally = volumes.Tally

// `calls` counts all of the period's calls. `reasons` has the most common first, and among equal
// counts, the lowest code.
pub data Answer { calls: Int, reasons: List<Tally> }

// Answers for a period of time. If the calls have no times, use an Index.
pub type CallLog { pub readonly index: Index, calendar: Calendar }
  where index.calls == calendar.calls

// Builds a log that can be asked about `smallest_share` or any larger one. Call i came at
// `times[i]` for `reasons[i]`. The times have to be in order, and may repeat. Neither list is
// needed afterward.
pub fn CallLog.new(times: [Moment], reasons: [Reason], smallest_share: Share) -> CallLog
    fails UnequalLists | OutOfOrder {
  claim succeeds
    == (times.size == reasons.size and every i in 1..times.size { times[i - 1] <= times[i] })
  claim (fails UnequalLists) == (times.size != reasons.size)
  claim if succeeds {
    result.index.smallest_share == smallest_share
      and result.index.reasons == reasons
      and not result.index.has_grown()
  }

  claim if succeeds {
    every start: Moment {
      every end: Moment {
        result.calls_between(start, end) == calls_between(times, reasons, start, end)
      }
    }
  }

  claim if succeeds {
    every time: Moment { result.calls_at(time) == calls_at(times, reasons, time) }
  }

  claim never panics except [ledger.as_size]
  claim terminates

  check_sizes(times, reasons)
  stored = Calendar.new(times)
  CallLog { index: Index.new(reasons, smallest_share), calendar: stored }
}

// Adds a batch of calls, which is given as for a build. Its calls may be earlier than any that the
// log has, and come after those with the same time. Neither list is needed afterward.
// `batches_dont_matter` in src/laws.stet claims that it makes no difference how calls are split.
pub fn CallLog.add(edit self, times: [Moment], reasons: [Reason]) fails UnequalLists | OutOfOrder {
  require @index.calls + reasons.size <= 1 << 48  // No list can have more, so neither can a build.
  claim succeeds
    == (times.size == reasons.size and every i in 1..times.size { times[i - 1] <= times[i] })
  claim (fails UnequalLists) == (times.size != reasons.size)
  claim if fails { identical(self, old self) }
  claim @index.smallest_share == old @index.smallest_share

  // Each time has the calls that it had, and then the batch's.
  claim if succeeds {
    every time: Moment {
      @calls_at(time) == (old self).calls_at(time) + calls_at(times, reasons, time)
    }
  }

  // No period loses a call, or gains one that isn't the batch's.
  claim if succeeds {
    every start: Moment {
      every end: Moment {
        are_same_calls(
          @calls_between(start, end),
          (old self).calls_between(start, end) + calls_between(times, reasons, start, end),
        )
      }
    }
  }

  claim never panics except [ledger.as_size]
  claim terminates

  check_sizes(times, reasons)
  _ = Tick.of(times, 0, times.size)  // This checks their order, before anything has changed.
  proof adds_batch(@calendar.times, @index.reasons, times, reasons)
  if not times.is_empty() { @merge(times, reasons) }
}

// Returns the reasons that are strictly above a share of the calls from `start` up to, but not
// including, `end`. The period may reach beyond the log's first or last call.
pub simd fn CallLog.above(self, asked: Share, start: Moment, end: Moment) -> Answer
    fails ShareTooSmall | BackwardPeriod {
  claim if asked.is_smaller_than(@index.smallest_share) {
    fails ShareTooSmall { limit, .. } and limit == @index.smallest_share
  } else if start <= end {
    succeeds
  } else {
    fails BackwardPeriod
  }

  claim if succeeds { result.is_right_for(@calls_between(start, end), asked) }

  // A long period is answered from a list, and isn't searched. If the log has grown, the period may
  // be in up to three parts, and that goes for each.
  claim @index.has_grown()
    or is_short(@calls_between(start, end).size, asked)
    or Sequence.search never called
  claim before Sequence.search(_, first, last, _) { is_short(last - first, asked) }
  claim Sequence.search.calls.size <= 3
  claim never panics
  claim terminates

  simd512.enable()
  @index.check_share(asked)
  (from, to) = @range_of(start, end)
  @index.answer(asked, from, to)
}

// Returns the reasons that have `number` or more of the calls from `start` up to, but not
// including, `end`. If those are over 8,192, the number has to be above the smallest share of them.
pub simd fn CallLog.at_least(self, number: Int, start: Moment, end: Moment) -> Answer
    fails NotPositive | BackwardPeriod | NumberTooSmall {
  claim if number <= 0 {
    fails NotPositive { number: given } and given == number
  } else if end < start {
    fails BackwardPeriod
  } else if is_too_small(number, @calls_between(start, end).size, @index.smallest_share) {
    fails NumberTooSmall { smallest, limit, .. }
      and limit == @index.smallest_share
      and is_smallest_number(smallest, @calls_between(start, end).size, limit)
  } else {
    succeeds
  }

  claim if succeeds {
    result.is_right_for_number(@calls_between(start, end), number)
  }

  // As with a share, a long period isn't searched, and neither is a long part of one.
  claim before Sequence.search(_, first, last, _) {
    may_search(last - first, number, @calls_between(start, end).size, @index.smallest_share)
  }

  claim Sequence.search.calls.size <= 3

  claim never panics
  claim terminates

  simd512.enable()
  check_positive(number)
  (from, to) = @range_of(start, end)
  @index.answer_by_number(number, from, to)
}

// Returns the times and the reasons of all the calls, as a build takes them. They're in order of
// time, and among equal times, in the order that they were added. The lists take 12 bytes a call.
pub fn CallLog.all_calls(self) -> (List<Moment>, List<Reason>) {
  spec times = result.0
  spec reasons = result.1

  claim times.size == reasons.size and every i in 1..times.size { times[i - 1] <= times[i] }
  claim every time: Moment { calls_at(times, reasons, time) == @calls_at(time) }
  claim reasons == @index.reasons
  claim never panics
  claim terminates

  (@calendar.unpack(0, 0), @index.all_reasons())
}

// Returns at least the memory that the log holds, with its index, and at most a quarter more and
// 4,000 bytes.
pub fn CallLog.size_in_bytes(self) -> Int {
  footprint.of_record(bytes_per.call_log) + @index.shelf.size_in_bytes() + @calendar.size_in_bytes()
}

// Answers for a range of calls, by their positions in the log. `reasons` has every call's
// reason, which only claims can read, and which takes no memory.
pub type Index {
  pub readonly calls: Size,
  pub readonly smallest_share: Share,
  pub readonly reasons: ProofOnly<List<Reason>>,
  shelf: Shelf,
} where shelf.calls == calls
  claim @shelf.reasons == @reasons and @shelf.smallest_share == @smallest_share

// Builds an index that can be asked about `smallest_share` or any larger one. It doesn't need the
// list of reasons afterward.
pub fn Index.new(reasons: [Reason], smallest_share: Share) -> Index {
  claim result.calls == reasons.size and result.smallest_share == smallest_share
  claim result.reasons == reasons and not result.has_grown()

  // That one panics if the ledger would take more than 2^56 bytes.
  claim never panics except [ledger.as_size]
  claim terminates

  stored = Shelf.new(reasons, smallest_share)
  Index { calls: reasons.size, smallest_share, reasons: proof_only(reasons), shelf: stored }
}

// Adds calls at the end. The old calls keep their positions, and the list isn't needed afterward.
pub fn Index.add(edit self, reasons: [Reason]) {
  require @calls + reasons.size <= 1 << 48  // No list can have more, so neither can a build.
  claim @reasons == old @reasons + reasons and @smallest_share == old @smallest_share
  claim never panics except [ledger.as_size]
  claim terminates

  if reasons.is_empty() { return }

  from = @shelf.rewrite_from(@calls, reasons.size)
  var rewritten = @shelf.unpack(from, reasons.size)
  rewritten[@calls - from..].copy_from(reasons)
  @replace_from(from, rewritten)
}

// Returns the reasons that are strictly above a share of the calls from position `from` up to, but
// not including, `to`. Positions start at 0.
pub simd fn Index.above(self, asked: Share, from: Int, to: Int) -> Answer
    fails ShareTooSmall | BadRange {
  claim if asked.is_smaller_than(@smallest_share) {
    fails ShareTooSmall { limit, .. } and limit == @smallest_share
  } else if 0 <= from <= to <= @calls {
    succeeds and result.calls == to - from
  } else {
    fails BadRange
  }

  claim if succeeds { result.is_right_for(@reasons[from..to], asked) }

  // A long period is answered from a list, and isn't searched. If the log has grown, the period may
  // be in up to three parts, and that goes for each.
  claim @has_grown() or is_short(to - from, asked) or Sequence.search never called
  claim before Sequence.search(_, first, last, _) { is_short(last - first, asked) }
  claim Sequence.search.calls.size <= 3
  claim never panics
  claim terminates

  simd512.enable()
  @check_share(asked)
  @check_range(from, to)
  @shelf.prefetch(from, to)
  @answer(asked, from, to)
}

// Returns the reasons that have `number` or more of the calls from position `from` up to, but not
// including, `to`. If those are over 8,192, the number has to be above the smallest share of them.
pub simd fn Index.at_least(self, number: Int, from: Int, to: Int) -> Answer
    fails NotPositive | BadRange | NumberTooSmall {
  claim if number <= 0 {
    fails NotPositive { number: given } and given == number
  } else if not (0 <= from <= to <= @calls) {
    fails BadRange
  } else if is_too_small(number, to - from, @smallest_share) {
    fails NumberTooSmall { smallest, limit, .. }
      and limit == @smallest_share
      and is_smallest_number(smallest, to - from, limit)
  } else {
    succeeds
  }

  claim if succeeds { result.is_right_for_number(@reasons[from..to], number) }

  // As with a share, a long period isn't searched, and neither is a long part of one.
  claim before Sequence.search(_, first, last, _) {
    may_search(last - first, number, to - from, @smallest_share)
  }

  claim Sequence.search.calls.size <= 3
  claim never panics
  claim terminates

  simd512.enable()
  check_positive(number)
  @check_range(from, to)
  @shelf.prefetch(from, to)
  @answer_by_number(number, from, to)
}

// Returns the reason of each call, by position, as a build takes them.
pub fn Index.all_reasons(self) -> List<Reason> {
  claim result == @reasons
  claim never panics
  claim terminates

  @shelf.unpack(0, 0)
}

// Returns at least the memory that the index holds, and at most a quarter more and 4,000 bytes.
pub fn Index.size_in_bytes(self) -> Int {
  footprint.of_record(bytes_per.index) + @shelf.size_in_bytes()
}

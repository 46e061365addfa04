// Running counts of every reason in a log, where the ledger has only those of its candidates. A
// reason that dominates some calls that came later may be no candidate here, and still needs
// counting.
//
// The log is cut into stretches, and a reason has a mark for each one in which it has calls. So a
// count reads at most half a stretch at each end of a range, and nothing in between.

import parallel
import cpu/simd512
import ./alphabet { Id, Reason }
import ./counting
import ./limits { Count }
import ./pieces { pieces_per_round }
import ./segments { segment_size }
import ./sequence { Found, Sequence }

pub type Census { stretch_size: StretchSize, ids: Map<Reason, Id>, marks: List<List<Mark>> }

// A stretch is one segment, unless the log has more of those than a mark can number.
type StretchSize = Int where segment_size <= it <= 1 << 35
const most_stretches = 1 << 14

// A stretch's number times `mark_scale`, plus the reason's calls up to the end of that stretch.
type Mark = Int where it >= 0
const mark_scale = 1 << 49

// Whether this is the census of a log.
pub spec fn Census.is_for(self, log: Sequence) -> Bool {
  opaque

  are_ids(@ids, log.reasons)
    and log.calls < most_stretches * @stretch_size
    and are_marked(@marks, log, @stretch_size, log.calls / @stretch_size + 1)
}

pub fn Census.new(log: Sequence) -> Census {
  claim result.is_for(log)

  stretch_size = StretchSize(segment_size * (log.calls / (most_stretches * segment_size) + 1))
  count = log.calls / stretch_size + 1
  var marks = List.filled(log.reasons.size, List<Mark>())
  for round in 0..count.ceil_div(pieces_per_round) {
    invariant are_marked(marks, log, stretch_size, min(round * pieces_per_round, count))

    first = round * pieces_per_round
    mark_round(edit marks, log, stretch_size, first, min(count - first, pieces_per_round))
  }

  for edit own in marks { own.shrink_to_fit() }

  Census { stretch_size, ids: ids_of(log.reasons), marks }
}

// Returns a reason's id, or none if the log has never met it.
pub inline fn Census.id_of(self, _log: Sequence, reason: Reason) -> Id? {
  proved require @is_for(_log)
  claim if result is some(id) {
    alphabet.is_id_of(id, reason, _log.reasons)
  } else {
    not _log.reasons.has(reason)
  }

  @ids.get(reason)
}

// Returns at least how many of the calls `from..to` a reason has, without reading any of them.
pub inline fn Census.at_most(self, log: Sequence, id: Id, from: Size, to: Size) -> Count {
  require from <= to <= log.calls
  proved require @is_for(log) and id < log.reasons.size
  claim result >= log.calls_for(id, from, to)

  @bounds(log, id, to).1 - @bounds(log, id, from).0
}

// Returns how many of the calls `from..to` a reason has.
pub simd fn Census.count(self, log: Sequence, id: Id, from: Size, to: Size) -> Count {
  require from <= to <= log.calls
  proved require @is_for(log) and id < log.reasons.size
  claim result == log.calls_for(id, from, to)

  simd512.enable()
  if to - from <= @stretch_size / 2 { return log.count(id, from, to) }

  @before(log, id, to) - @before(log, id, from)
}

// A reason takes a list, its allocation and an entry in the map, besides its marks.
pub fn Census.size_in_bytes(self) -> Int { @marks.sum(own => 80 + 8 * own.size) }

// Returns the least and the most calls that a reason can have before a position. Unless they're
// equal, they're its calls before the position's stretch, and up to the end of it.
inline fn Census.bounds(self, log: Sequence, id: Id, position: Size) -> (Count, Count) {
  spec start = position / @stretch_size * @stretch_size

  proved require @is_for(log) and id < log.reasons.size and position <= log.calls
  claim result.0 <= log.before(id, position) <= result.1
  claim result.0 == result.1
    or (result.0 == log.before(id, start) and result.1 == log.before(id, start + @stretch_size))

  own = @marks[id]
  if position == 0 { return (0, 0) }
  if position == log.calls { return (calls_in(own, own.size), calls_in(own, own.size)) }

  stretch = position / @stretch_size
  earlier = own.partition_point(mark => mark / mark_scale < stretch)
  has_calls = own.get(earlier) is some(mark) and mark / mark_scale == stretch
  (calls_in(own, earlier), calls_in(own, earlier + Int(has_calls)))
}

// Counts from the nearer end of the position's stretch.
inline fn Census.before(self, log: Sequence, id: Id, position: Size) -> Int {
  proved require @is_for(log) and id < log.reasons.size and position <= log.calls
  claim result == log.before(id, position)

  (least, most) = @bounds(log, id, position)
  if least == most { return least }

  start = position / @stretch_size * @stretch_size
  end = min(start + @stretch_size, log.calls)
  if position - start <= end - position {
    least + log.count(id, start, position)
  } else {
    most - log.count(id, position, end)
  }
}

// Returns the calls in the stretches of the first so many marks.
inline fn calls_in(own: [Mark], marked: Size) -> Int {
  require marked <= own.size

  if marked == 0 { 0 } else { own[marked - 1] % mark_scale }
}

// Counts `count` stretches on all cores, from stretch `first` on, and adds their marks.
fn mark_round(
  edit marks: [List<Mark>],
  log: Sequence,
  stretch_size: StretchSize,
  first: Size,
  count: Size,
) {
  require first + count <= min(log.calls / stretch_size + 1, most_stretches)
  proved require are_marked(marks, log, stretch_size, first)
  claim are_marked(marks, log, stretch_size, first + count)

  counted = parallel.filled_by(count, k => count_stretch(log, stretch_size, first + k))
  for done, found in counted {
    invariant are_marked(marks, log, stretch_size, first + done)

    mark_stretch(edit marks, found, log, stretch_size, first + done)
  }
}

simd fn count_stretch(log: Sequence, stretch_size: StretchSize, stretch: Size) -> List<Found> {
  require stretch <= log.calls / stretch_size
  claim log.is_answer(result, stretch * stretch_size, (stretch + 1) * stretch_size, 0)

  log.search(stretch * stretch_size, min((stretch + 1) * stretch_size, log.calls), 0)
}

fn mark_stretch(
  edit marks: [List<Mark>],
  found: [Found],
  _log: Sequence,
  _stretch_size: StretchSize,
  stretch: Size,
) {
  require stretch < most_stretches
  proved require are_marked(marks, _log, _stretch_size, stretch)
  proved require _log.is_answer(found, stretch * _stretch_size, (stretch + 1) * _stretch_size, 0)
  claim are_marked(marks, _log, _stretch_size, stretch + 1)

  for one in found {
    edit own = marks[one.id]
    own.push(stretch * mark_scale + calls_in(own, own.size) + one.count)
  }
}

fn ids_of(reasons: [Reason]) -> Map<Reason, Id> {
  proved require alphabet.are_distinct(reasons) and reasons.size <= 1 << 32
  claim are_ids(result, reasons)

  var ids = Map<Reason, Id>()
  ids.reserve(reasons.size)
  for id, reason in reasons {
    invariant are_ids(ids, reasons[..id])

    ids[reason] = Id(id)
  }

  ids
}

spec fn are_ids(ids: Map<Reason, Id>, reasons: [Reason]) -> Bool {
  (every reason in reasons { ids.has(reason) })
    and every reason, id in ids { alphabet.is_id_of(id, reason, reasons) }
}

// Whether each reason has its marks for the first so many stretches.
spec fn are_marked(marks: [List<Mark>], log: Sequence, stretch_size: Int, stretches: Int) -> Bool {
  marks.size == log.reasons.size and every id: Id {
    id >= marks.size or is_marked(marks[id], log, id, stretch_size, stretches)
  }
}

spec fn is_marked(own: [Mark], log: Sequence, id: Id, stretch_size: Int, stretches: Int) -> Bool {
  opaque

  (every mark in own { mark / mark_scale < stretches }) and every earlier in 0..=own.size {
    every stretch in 0..=stretches {
      not falls_at(own, stretch, earlier)
        or log.before(id, stretch * stretch_size) == counted_by(own, earlier)
    }
  }
}

// Whether a stretch starts after the first so many marks, and before the next.
spec fn falls_at(own: [Mark], stretch: Int, earlier: Int) -> Bool {
  0 <= earlier <= own.size
    and (earlier == 0 or own[earlier - 1] / mark_scale < stretch)
    and (earlier == own.size or stretch <= own[earlier] / mark_scale)
}

spec fn counted_by(own: [Mark], marked: Int) -> Int {
  if 0 < marked <= own.size { own[marked - 1] % mark_scale } else { 0 }
}

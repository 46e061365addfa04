// Running counts of every reason in a log, where the ledger has only those of its candidates. A
// reason that dominates some calls that came later may be no candidate here, and still needs
// counting.
//
// The log is cut into stretches, and a reason has a mark for each one in which it has calls. So a
// count reads at most half a stretch at each end of a range, and nothing in between.

part proofs/census

import parallel
import ./alphabet { Id, Reason }
import ./bytes_per
import ./counting
import ./footprint
import ./limits { Count }
import ./pieces { pieces_per_round }
import ./segments { segment_size }
import ./sequence { Found, Sequence, times_listed }

pub type Census { stretch_size: StretchSize, ids: Map<Reason, Id>, marks: List<List<Mark>> }

// A stretch has the usual size, unless the log has more of those than a mark can number. Shorter
// ones would make a count quicker, and the census larger.
type StretchSize = Int where usual_size <= it <= 1 << 35
const usual_size = segment_size / 2
const most_stretches = 1 << 14

// A stretch's number times `mark_scale`, plus the reason's calls up to the end of that stretch.
type Mark = Int where it >= 0
const mark_scale = 1 << 49

// The least and the most calls that a reason can have before a position.
type Bounds { least: Count, most: Count }

// Whether this is the census of a log.
pub spec fn Census.is_for(self, log: Sequence) -> Bool {
  opaque

  are_ids(@ids, log.reasons)
    and log.calls < most_stretches * @stretch_size
    and @marks.size == log.reasons.size
    and are_marked(@marks, 0, log, @stretch_size, log.calls / @stretch_size + 1)
}

pub fn Census.new(log: Sequence) -> Census {
  claim result.is_for(log)

  stretch_size = StretchSize(usual_size * (log.calls / (most_stretches * usual_size) + 1))
  count = log.calls / stretch_size + 1
  var marks = List.filled(log.reasons.size, List<Mark>())
  for round in 0..count.ceil_div(pieces_per_round) {
    invariant are_marked(marks, 0, log, stretch_size, min(round * pieces_per_round, count))

    first = round * pieces_per_round
    mark_round(edit marks, log, stretch_size, first, min(count - first, pieces_per_round))
  }

  marks.parallel_each((_, edit own) => own.shrink_to_fit())

  Census { stretch_size, ids: ids_of(log.reasons), marks }
}

// Returns a reason's id, or none if the log has never met it.
pub inline fn Census.id_of(self, _log: Sequence, reason: Reason) -> Id? {
  proved require @is_for(_log)
  claim if result is some(id) {
    alphabet.is_id_of(id, reason, _log.reasons)
  } else {
    not _log.reasons.has(reason)
  }

  @ids.get(reason)
}

// Returns how many of the calls `from..to` a reason has, or 0 if it's plain that it isn't above the
// cutoff.
pub inline fn Census.count_above(
  self,
  log: Sequence,
  id: Id,
  from: Size,
  to: Size,
  cutoff: Int,
) -> Count {
  spec calls = log.calls_for(id, from, to)

  require from <= to <= log.calls
  proved require @is_for(log) and id < log.reasons.size
  claim result == calls or (result == 0 and calls <= cutoff)

  own = @marks[id]
  if calls_in(own, own.size) <= cutoff { return 0 }

  (start, end) = (@bounds(log, id, from), @bounds(log, id, to))
  if end.most - start.least <= cutoff { return 0 }
  if to - from <= @stretch_size / 2 { return log.count(id, from, to) }

  @settle(log, id, to, end) - @settle(log, id, from, start)
}

pub fn Census.size_in_bytes(self) -> Int {
  footprint.of_map(@ids.size)
    + footprint.of_list(@marks.size, bytes_per.list)
    + @marks.sum(own => footprint.of_list(own.size, bytes_per.int))
}

inline fn Census.bounds(self, log: Sequence, id: Id, position: Size) -> Bounds {
  proved require @is_for(log) and id < log.reasons.size and position <= log.calls
  claim @are_bounds(result, log, id, position)

  own = @marks[id]
  proof has_bounds(self, log, id, position)
  if position == 0 { return Bounds { least: 0, most: 0 } }
  if position == log.calls {
    return Bounds { least: calls_in(own, own.size), most: calls_in(own, own.size) }
  }

  stretch = position / @stretch_size

  // A common reason has a mark for every stretch, and needs no search.
  if stretch < own.size and own[stretch] / mark_scale == stretch {
    return Bounds { least: calls_in(own, stretch), most: calls_in(own, stretch + 1) }
  }

  earlier = own.partition_point(mark => mark / mark_scale < stretch)
  has_calls = own.get(earlier) is some(mark) and mark / mark_scale == stretch
  Bounds { least: calls_in(own, earlier), most: calls_in(own, earlier + Int(has_calls)) }
}

// Returns a reason's calls before a position, by counting from the nearer end of its stretch.
inline fn Census.settle(self, log: Sequence, id: Id, position: Size, bounds: Bounds) -> Int {
  proved require @are_bounds(bounds, log, id, position) and position <= log.calls
  claim result == log.before(id, position)

  if bounds.least == bounds.most { return bounds.least }

  start = position / @stretch_size * @stretch_size
  end = min(start + @stretch_size, log.calls)
  if position - start <= end - position {
    bounds.least + log.count(id, start, position)
  } else {
    bounds.most - log.count(id, position, end)
  }
}

// Returns the calls in the stretches of the first so many marks.
inline fn calls_in(own: [Mark], marked: Size) -> Int {
  require marked <= own.size

  if marked == 0 { 0 } else { own[marked - 1] % mark_scale }
}

// Counts `count` stretches on all cores, from stretch `first` on, and adds their marks.
fn mark_round(
  edit marks: [List<Mark>],
  log: Sequence,
  stretch_size: StretchSize,
  first: Size,
  count: Size,
) {
  require first + count <= most_stretches, (first + count - 1) * stretch_size <= log.calls
  proved require are_marked(marks, 0, log, stretch_size, first)
  claim are_marked(marks, 0, log, stretch_size, first + count)

  counted = parallel.filled_by(count, k => count_stretch(log, stretch_size, first + k))

  // The reasons are shared out among the cores in only a few portions, since each goes through all
  // of the counts.
  marks.parallel_chunks(marks.size / 4 + 1, (lowest, edit portion) => {
    mark_portion(edit portion, lowest, counted, log, stretch_size, first)
  })
}

// `marks` is for the ids from `lowest` up, and `counted` for the stretches from `first` on.
fn mark_portion(
  edit marks: [List<Mark>],
  lowest: Size,
  counted: [List<Found>],
  log: Sequence,
  stretch_size: StretchSize,
  first: Size,
) {
  require first + counted.size <= most_stretches
  proved require are_marked(marks, lowest, log, stretch_size, first)
  proved require every k, found in counted {
    log.is_answer(found, (first + k) * stretch_size, (first + k + 1) * stretch_size, 0)
  }

  claim are_marked(marks, lowest, log, stretch_size, first + counted.size)

  for done, found in counted {
    invariant are_marked(marks, lowest, log, stretch_size, first + done)

    mark_stretch(edit marks, lowest, found, log, stretch_size, first + done)
  }
}

simd fn count_stretch(log: Sequence, stretch_size: StretchSize, stretch: Size) -> List<Found> {
  require stretch < most_stretches, stretch * stretch_size <= log.calls
  claim log.is_answer(result, stretch * stretch_size, (stretch + 1) * stretch_size, 0)

  log.search(stretch * stretch_size, min((stretch + 1) * stretch_size, log.calls), 0)
}

fn mark_stretch(
  edit marks: [List<Mark>],
  lowest: Size,
  found: [Found],
  _log: Sequence,
  _stretch_size: StretchSize,
  stretch: Size,
) {
  require stretch < most_stretches
  proved require are_marked(marks, lowest, _log, _stretch_size, stretch)
  proved require _log.is_answer(found, stretch * _stretch_size, (stretch + 1) * _stretch_size, 0)
  claim are_marked(marks, lowest, _log, _stretch_size, stretch + 1)

  for done, one in found {
    invariant every k, own in marks {
      id = Id(lowest + k)
      is_marked(own, _log, id, _stretch_size, stretch + times_listed(found[..done], id))
    }

    if not (lowest <= one.id < lowest + marks.size) { continue }

    prove times_listed(found[..done], one.id) == 0
    proof marks_next(marks[one.id - lowest], _log, one.id, _stretch_size, stretch)
    edit own = marks[one.id - lowest]
    own.push(stretch * mark_scale + calls_in(own, own.size) + one.count)
  }

  prove every k in 0..marks.size {
    is_marked(marks[k], _log, Id(lowest + k), _stretch_size, stretch + 1)
  } by {
    if times_listed(found, Id(lowest + k)) == 0 {
      skips_stretch(marks[k], _log, Id(lowest + k), _stretch_size, stretch)
    }
  }
}

fn ids_of(reasons: [Reason]) -> Map<Reason, Id> {
  proved require alphabet.are_distinct(reasons) and reasons.size <= 1 << 32
  claim are_ids(result, reasons)

  var ids = Map<Reason, Id>()
  ids.reserve(reasons.size)
  for id, reason in reasons { ids[reason] = Id(id) }

  ids
}

// Bounds are exact, or else they're the counts at both ends of the position's stretch.
spec fn Census.are_bounds(self, bounds: Bounds, log: Sequence, id: Id, position: Int) -> Bool {
  start = position / @stretch_size * @stretch_size
  bounds.least <= log.before(id, position) <= bounds.most
    and (bounds.least == bounds.most
      or (bounds.least == log.before(id, start)
        and bounds.most == log.before(id, start + @stretch_size)))
}

spec fn are_ids(ids: Map<Reason, Id>, reasons: [Reason]) -> Bool {
  (every reason in reasons { ids.has(reason) })
    and every reason, id in ids { alphabet.is_id_of(id, reason, reasons) }
}

// Whether the ids from `lowest` up have their marks for the first so many stretches.
spec fn are_marked(
  marks: [List<Mark>],
  lowest: Int,
  log: Sequence,
  stretch_size: Int,
  stretches: Int,
) -> Bool {
  0 <= lowest <= log.reasons.size - marks.size
    and every k, own in marks { is_marked(own, log, Id(lowest + k), stretch_size, stretches) }
}

spec fn is_marked(own: [Mark], log: Sequence, id: Id, stretch_size: Int, stretches: Int) -> Bool {
  opaque

  (every mark in own { mark / mark_scale < stretches })
    and (every k in 1..own.size { own[k - 1] / mark_scale < own[k] / mark_scale })
    and every earlier in 0..=own.size {
      every stretch in 0..=stretches {
        not falls_at(own, stretch, earlier)
          or log.before(id, stretch * stretch_size) == counted_by(own, earlier)
      }
    }
}

// Whether a stretch starts after the first so many marks, and before the next.
spec fn falls_at(own: [Mark], stretch: Int, earlier: Int) -> Bool {
  0 <= earlier <= own.size
    and (earlier == 0 or own[earlier - 1] / mark_scale < stretch)
    and (earlier == own.size or stretch <= own[earlier] / mark_scale)
}

spec fn counted_by(own: [Mark], marked: Int) -> Int {
  if 0 < marked <= own.size { own[marked - 1] % mark_scale } else { 0 }
}

// Running counts of every reason in a log, where the ledger has only those of its candidates. A
// reason that dominates some calls that came later may be no candidate here, and still needs
// counting.
//
// The log is cut into sections, which are usually half a segment, and a reason has a subtotal for
// each one in which it has calls. So a count reads at most half a section at each end of a range,
// and nothing in between.

part proofs/census

import parallel
import ./alphabet { Id, Reason }
import ./bytes_per
import ./counting
import ./footprint
import ./limits { Count }
import ./pieces { pieces_per_round }
import ./segments { segment_size }
import ./sequence { Found, Sequence, times_listed }

pub type Census { section_size: SectionSize, ids: Map<Reason, Id>, subtotals: List<List<Subtotal>> }

// A section has the usual size, unless the log has more of those than a subtotal can number.
// Shorter ones would make a count quicker, and the census larger.
type SectionSize = Int where usual_size <= it <= 1 << 35
const usual_size = segment_size / 2
const most_sections = 1 << 14

// A section's number times `section_scale`, plus the reason's calls up to the end of that section.
type Subtotal = Int where it >= 0
const section_scale = 1 << 49

// The least and the most calls that a reason can have before a position.
type Bounds { least: Count, most: Count }

// Whether this is the census of a log.
pub spec fn Census.is_for(self, log: Sequence) -> Bool {
  opaque

  are_ids(@ids, log.reasons)
    and log.calls < most_sections * @section_size
    and @subtotals.size == log.reasons.size
    and all_have_subtotals(@subtotals, 0, log, @section_size, log.calls / @section_size + 1)
}

pub fn Census.new(log: Sequence) -> Census {
  claim result.is_for(log)

  section_size = SectionSize(usual_size * (log.calls / (most_sections * usual_size) + 1))
  count = log.calls / section_size + 1
  var subtotals = List.filled(log.reasons.size, List<Subtotal>())
  for round in 0..count.ceil_div(pieces_per_round) {
    invariant all_have_subtotals(
      subtotals,
      0,
      log,
      section_size,
      min(round * pieces_per_round, count),
    )

    first = round * pieces_per_round
    record_round(edit subtotals, log, section_size, first, min(count - first, pieces_per_round))
  }

  subtotals.parallel_each((_, edit own) => own.shrink_to_fit())

  Census { section_size, ids: ids_of(log.reasons), subtotals }
}

// Returns a reason's id, or none if the log has never met it.
pub inline fn Census.id_of(self, _log: Sequence, reason: Reason) -> Id? {
  proved require @is_for(_log)
  claim if result is some(id) {
    alphabet.is_id_of(id, reason, _log.reasons)
  } else {
    not _log.reasons.has(reason)
  }

  @ids.get(reason)
}

// Returns how many of the calls `from..to` a reason has, or 0 if it's plain that it isn't above the
// cutoff.
pub inline fn Census.count_above(
  self,
  log: Sequence,
  id: Id,
  from: Size,
  to: Size,
  cutoff: Int,
) -> Count {
  spec calls = log.calls_for(id, from, to)

  require from <= to <= log.calls
  proved require @is_for(log) and id < log.reasons.size
  claim result == calls or (result == 0 and calls <= cutoff)

  own = @subtotals[id]
  if calls_in(own, own.size) <= cutoff { return 0 }

  (start, end) = (@bounds(log, id, from), @bounds(log, id, to))
  if end.most - start.least <= cutoff { return 0 }
  if to - from <= @section_size / 2 { return log.count(id, from, to) }

  @settle(log, id, to, end) - @settle(log, id, from, start)
}

pub fn Census.size_in_bytes(self) -> Int {
  footprint.of_map(@ids.size)
    + footprint.of_list(@subtotals.size, bytes_per.list)
    + @subtotals.sum(own => footprint.of_list(own.size, bytes_per.int))
}

inline fn Census.bounds(self, log: Sequence, id: Id, position: Size) -> Bounds {
  proved require @is_for(log) and id < log.reasons.size and position <= log.calls
  claim @are_bounds(result, log, id, position)

  own = @subtotals[id]
  proof has_bounds(self, log, id, position)
  if position == 0 { return Bounds { least: 0, most: 0 } }
  if position == log.calls {
    return Bounds { least: calls_in(own, own.size), most: calls_in(own, own.size) }
  }

  section = position / @section_size

  // A common reason has a subtotal for every section, and needs no search.
  if section < own.size and own[section] / section_scale == section {
    return Bounds { least: calls_in(own, section), most: calls_in(own, section + 1) }
  }

  earlier = own.partition_point(subtotal => subtotal / section_scale < section)
  has_calls = own.get(earlier) is some(subtotal) and subtotal / section_scale == section
  Bounds { least: calls_in(own, earlier), most: calls_in(own, earlier + Int(has_calls)) }
}

// Returns a reason's calls before a position, by counting from the nearer end of its section.
inline fn Census.settle(self, log: Sequence, id: Id, position: Size, bounds: Bounds) -> Int {
  proved require @are_bounds(bounds, log, id, position) and position <= log.calls
  claim result == log.before(id, position)

  if bounds.least == bounds.most { return bounds.least }

  start = position / @section_size * @section_size
  end = min(start + @section_size, log.calls)
  if position - start <= end - position {
    bounds.least + log.count(id, start, position)
  } else {
    bounds.most - log.count(id, position, end)
  }
}

// Returns the calls that the first so many of a reason's subtotals have counted.
inline fn calls_in(own: [Subtotal], how_many: Size) -> Int {
  require how_many <= own.size

  if how_many == 0 { 0 } else { own[how_many - 1] % section_scale }
}

// Counts `count` sections on all cores, from section `first` on, and adds their subtotals.
fn record_round(
  edit subtotals: [List<Subtotal>],
  log: Sequence,
  section_size: SectionSize,
  first: Size,
  count: Size,
) {
  require first + count <= most_sections, (first + count - 1) * section_size <= log.calls
  proved require all_have_subtotals(subtotals, 0, log, section_size, first)
  claim all_have_subtotals(subtotals, 0, log, section_size, first + count)

  counted = parallel.filled_by(count, k => count_section(log, section_size, first + k))

  // The reasons are shared out among the cores in only a few portions, since each goes through all
  // of the counts.
  subtotals.parallel_chunks(subtotals.size / 4 + 1, (lowest, edit portion) => {
    record_portion(edit portion, lowest, counted, log, section_size, first)
  })
}

// `subtotals` is for the ids from `lowest` up, and `counted` for the sections from `first` on.
fn record_portion(
  edit subtotals: [List<Subtotal>],
  lowest: Size,
  counted: [List<Found>],
  log: Sequence,
  section_size: SectionSize,
  first: Size,
) {
  require first + counted.size <= most_sections
  proved require all_have_subtotals(subtotals, lowest, log, section_size, first)
  proved require every k, found in counted {
    log.is_answer(found, (first + k) * section_size, (first + k + 1) * section_size, 0)
  }

  claim all_have_subtotals(subtotals, lowest, log, section_size, first + counted.size)

  for done, found in counted {
    invariant all_have_subtotals(subtotals, lowest, log, section_size, first + done)

    record_section(edit subtotals, lowest, found, log, section_size, first + done)
  }
}

simd fn count_section(log: Sequence, section_size: SectionSize, section: Size) -> List<Found> {
  require section < most_sections, section * section_size <= log.calls
  claim log.is_answer(result, section * section_size, (section + 1) * section_size, 0)

  log.search(section * section_size, min((section + 1) * section_size, log.calls), 0)
}

fn record_section(
  edit subtotals: [List<Subtotal>],
  lowest: Size,
  found: [Found],
  _log: Sequence,
  _section_size: SectionSize,
  section: Size,
) {
  require section < most_sections
  proved require all_have_subtotals(subtotals, lowest, _log, _section_size, section)
  proved require _log.is_answer(found, section * _section_size, (section + 1) * _section_size, 0)
  claim all_have_subtotals(subtotals, lowest, _log, _section_size, section + 1)

  for done, one in found {
    invariant every k, own in subtotals {
      id = Id(lowest + k)
      has_subtotals(own, _log, id, _section_size, section + times_listed(found[..done], id))
    }

    if not (lowest <= one.id < lowest + subtotals.size) { continue }

    prove times_listed(found[..done], one.id) == 0
    proof records_next(subtotals[one.id - lowest], _log, one.id, _section_size, section)
    edit own = subtotals[one.id - lowest]
    own.push(section * section_scale + calls_in(own, own.size) + one.count)
  }

  prove every k in 0..subtotals.size {
    has_subtotals(subtotals[k], _log, Id(lowest + k), _section_size, section + 1)
  } by {
    if times_listed(found, Id(lowest + k)) == 0 {
      skips_section(subtotals[k], _log, Id(lowest + k), _section_size, section)
    }
  }
}

fn ids_of(reasons: [Reason]) -> Map<Reason, Id> {
  proved require alphabet.are_distinct(reasons) and reasons.size <= 1 << 32
  claim are_ids(result, reasons)

  var ids = Map<Reason, Id>()
  ids.reserve(reasons.size)
  for id, reason in reasons { ids[reason] = Id(id) }

  ids
}

// Bounds are exact, or else they're the counts at both ends of the position's section.
spec fn Census.are_bounds(self, bounds: Bounds, log: Sequence, id: Id, position: Int) -> Bool {
  start = position / @section_size * @section_size
  bounds.least <= log.before(id, position) <= bounds.most
    and (bounds.least == bounds.most
      or (bounds.least == log.before(id, start)
        and bounds.most == log.before(id, start + @section_size)))
}

spec fn are_ids(ids: Map<Reason, Id>, reasons: [Reason]) -> Bool {
  (every reason in reasons { ids.has(reason) })
    and every reason, id in ids { alphabet.is_id_of(id, reason, reasons) }
}

// Whether the ids from `lowest` up have their subtotals for the first so many sections.
spec fn all_have_subtotals(
  subtotals: [List<Subtotal>],
  lowest: Int,
  log: Sequence,
  section_size: Int,
  sections: Int,
) -> Bool {
  0 <= lowest <= log.reasons.size - subtotals.size and every k, own in subtotals {
    has_subtotals(own, log, Id(lowest + k), section_size, sections)
  }
}

spec fn has_subtotals(
  own: [Subtotal],
  log: Sequence,
  id: Id,
  section_size: Int,
  sections: Int,
) -> Bool {
  opaque

  (every subtotal in own { subtotal / section_scale < sections })
    and (every k in 1..own.size { own[k - 1] / section_scale < own[k] / section_scale })
    and every earlier in 0..=own.size {
      every section in 0..=sections {
        not falls_at(own, section, earlier)
          or log.before(id, section * section_size) == counted_by(own, earlier)
      }
    }
}

// Whether a section starts after the first so many subtotals, and before the next.
spec fn falls_at(own: [Subtotal], section: Int, earlier: Int) -> Bool {
  0 <= earlier <= own.size
    and (earlier == 0 or own[earlier - 1] / section_scale < section)
    and (earlier == own.size or section <= own[earlier] / section_scale)
}

spec fn counted_by(own: [Subtotal], how_many: Int) -> Int {
  if 0 < how_many <= own.size { own[how_many - 1] % section_scale } else { 0 }
}

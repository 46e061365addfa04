// The lemmas for census.stet.

part of census

proof fn marks_next(own: [Mark], log: Sequence, id: Id, stretch_size: Int, stretch: Int) {
  spec through = log.before(id, (stretch + 1) * stretch_size)

  require 0 <= stretch < most_stretches, is_marked(own, log, id, stretch_size, stretch)

  claim counted_by(own, own.size) == log.before(id, stretch * stretch_size)
  claim through <= 1 << 48
  claim is_marked(own + [Mark(stretch * mark_scale + through)], log, id, stretch_size, stretch + 1)

  prove falls_at(own, stretch, own.size)
}

proof fn skips_stretch(own: [Mark], log: Sequence, id: Id, stretch_size: Int, stretch: Int) {
  require stretch >= 0, stretch_size > 0, is_marked(own, log, id, stretch_size, stretch)
  require log.calls_for(id, stretch * stretch_size, (stretch + 1) * stretch_size) <= 0
  claim is_marked(own, log, id, stretch_size, stretch + 1)

  counting.counts_grow(log.ids, id, stretch * stretch_size, (stretch + 1) * stretch_size)
}

// What a reason's marks say about its calls before a position.
proof fn has_bounds(taken: Census, log: Sequence, id: Id, position: Int) {
  spec own = taken.marks[id]
  spec stretch = position / taken.stretch_size
  spec start = stretch * taken.stretch_size
  spec end = start + taken.stretch_size

  require taken.is_for(log), id < log.reasons.size, 0 <= position <= log.calls

  claim id < taken.marks.size and counted_by(own, own.size) == log.before(id, log.calls)
  claim log.before(id, start)
    <= log.before(id, position)
    <= log.before(id, end)
    <= log.before(id, log.calls)
  claim every k in 1..own.size { own[k - 1] / mark_scale < own[k] / mark_scale }
  claim every earlier in 0..=own.size {
    if falls_at(own, stretch, earlier) {
      has_calls = earlier < own.size and own[earlier] / mark_scale == stretch
      counted_by(own, earlier) == log.before(id, start)
        and counted_by(own, earlier + Int(has_calls)) == log.before(id, end)
    }
  } by {
    if falls_at(own, stretch, earlier) {
      prove falls_at(
        own,
        stretch + 1,
        earlier + Int(earlier < own.size and own[earlier] / mark_scale == stretch),
      )
    }
  }

  count = log.calls / taken.stretch_size + 1
  prove is_marked(own, log, id, taken.stretch_size, count)
}

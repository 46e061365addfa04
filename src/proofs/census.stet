// The lemmas for census.stet.

part of census

proof fn records_next(own: [Subtotal], log: Sequence, id: Id, section_size: Int, section: Int) {
  spec through = log.before(id, (section + 1) * section_size)

  require 0 <= section < most_sections, has_subtotals(own, log, id, section_size, section)

  claim counted_by(own, own.size) == log.before(id, section * section_size)
  claim through <= 1 << 48
  claim has_subtotals(
    own + [Subtotal(section * section_scale + through)],
    log,
    id,
    section_size,
    section + 1,
  )

  prove falls_at(own, section, own.size)
}

proof fn skips_section(own: [Subtotal], log: Sequence, id: Id, section_size: Int, section: Int) {
  require section >= 0, section_size > 0, has_subtotals(own, log, id, section_size, section)
  require log.calls_for(id, section * section_size, (section + 1) * section_size) <= 0
  claim has_subtotals(own, log, id, section_size, section + 1)

  counting.counts_grow(log.ids, id, section * section_size, (section + 1) * section_size)
}

// What a reason's subtotals say about its calls before a position.
proof fn has_bounds(taken: Census, log: Sequence, id: Id, position: Int) {
  spec own = taken.subtotals[id]
  spec section = position / taken.section_size
  spec start = section * taken.section_size
  spec end = start + taken.section_size

  require taken.is_for(log), id < log.reasons.size, 0 <= position <= log.calls

  claim id < taken.subtotals.size and counted_by(own, own.size) == log.before(id, log.calls)
  claim log.before(id, start)
    <= log.before(id, position)
    <= log.before(id, end)
    <= log.before(id, log.calls)
  claim every k in 1..own.size { own[k - 1] / section_scale < own[k] / section_scale }
  claim every earlier in 0..=own.size {
    if falls_at(own, section, earlier) {
      has_calls = earlier < own.size and own[earlier] / section_scale == section
      counted_by(own, earlier) == log.before(id, start)
        and counted_by(own, earlier + Int(has_calls)) == log.before(id, end)
    }
  } by {
    if falls_at(own, section, earlier) {
      prove falls_at(
        own,
        section + 1,
        earlier + Int(earlier < own.size and own[earlier] / section_scale == section),
      )
    }
  }

  count = log.calls / taken.section_size + 1
  prove has_subtotals(own, log, id, taken.section_size, count)
}

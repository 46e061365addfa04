// The lemmas for ledger_writing.stet.

part of ledger

proof fn stretch_is_bounded(log: Sequence, id: Id, stretch: Int, bits: StretchBits) {
  claim 0
    <= calls_in_stretch(log, id, stretch, bits)
    <= min((stretch + 1) << bits, log.calls) - min(stretch << bits, log.calls)

  counting.counts_grow(
    log.ids,
    id,
    min(stretch << bits, log.calls),
    min((stretch + 1) << bits, log.calls),
  )
}

proof fn copy_keeps_steps(
  part: [u8],
  rows: [u8],
  start: Int,
  at: Int,
  shape: Shape,
  bits: StepBits,
  log: Sequence,
  segment: Int,
  ids: [Id],
) {
  require has_steps(part, at, shape, bits, log, segment, ids), appears_at(rows, part, start)
  claim has_steps(rows, start + at, shape, bits, log, segment, ids)

  prove every step in 0..step_count(log.segments[segment].rare_calls, bits) {
    shape.has_row(rows, start + at + step * shape.row_size, step_row(log, segment, step, bits, ids))
  } by {
    tables.copy_keeps_row(
      shape,
      part,
      rows,
      start,
      at + step * shape.row_size,
      step_row(log, segment, step, bits, ids),
    )
  }
}

proof fn one_more_step(
  earlier: [u8],
  row: [u8],
  rows: [u8],
  shape: Shape,
  bits: StepBits,
  log: Sequence,
  segment: Int,
  ids: [Id],
  count: Int,
) {
  require has_first_steps(earlier, shape, bits, log, segment, ids, count),
    shape.has_row(row, 0, step_row(log, segment, count, bits, ids))
  require appears_at(rows, earlier, 0), appears_at(rows, row, count * shape.row_size)
  claim has_first_steps(rows, shape, bits, log, segment, ids, count + 1)

  tables.copy_keeps_row(
    shape,
    row,
    rows,
    count * shape.row_size,
    0,
    step_row(log, segment, count, bits, ids),
  )
}

proof fn copy_keeps_segments(
  part: [u8],
  rows: [u8],
  log: Sequence,
  plan: Plan,
  layout: Layout,
  first: Int,
  end: Int,
) {
  require has_segments(part, log, plan, layout, first, end), appears_at(rows, part, 0)
  claim has_segments(rows, log, plan, layout, first, end)

  prove every segment in first..end {
    has_steps(
      rows,
      layout.starts[segment] - layout.starts[first],
      layout.shape,
      layout.bits,
      log,
      segment,
      plan.stretches[segment],
    )
  } by {
    copy_keeps_steps(
      part,
      rows,
      0,
      layout.starts[segment] - layout.starts[first],
      layout.shape,
      layout.bits,
      log,
      segment,
      plan.stretches[segment],
    )
  }
}

proof fn one_more_segment(
  earlier: [u8],
  own: [u8],
  rows: [u8],
  log: Sequence,
  plan: Plan,
  layout: Layout,
  first: Int,
  segment: Int,
) {
  require has_segments(earlier, log, plan, layout, first, segment),
    segment < plan.stretches.size,
    segment + 1 < layout.starts.size
  require has_steps(own, 0, layout.shape, layout.bits, log, segment, plan.stretches[segment])
  require appears_at(rows, earlier, 0),
    appears_at(rows, own, layout.starts[segment] - layout.starts[first])
  claim has_segments(rows, log, plan, layout, first, segment + 1)

  copy_keeps_segments(earlier, rows, log, plan, layout, first, segment)
  copy_keeps_steps(
    own,
    rows,
    layout.starts[segment] - layout.starts[first],
    0,
    layout.shape,
    layout.bits,
    log,
    segment,
    plan.stretches[segment],
  )
}

proof fn portions_have_all_steps(rows: [u8], log: Sequence, plan: Plan, layout: Layout) {
  require every portion in 0..portions {
    has_portion(
      rows,
      log,
      plan,
      layout,
      portion_start(portion, plan),
      portion_start(portion + 1, plan),
    )
  }

  claim every segment, ids in plan.stretches {
    has_steps(rows, layout.starts[segment], layout.shape, layout.bits, log, segment, ids)
  }

  prove every segment, ids in plan.stretches {
    has_steps(rows, layout.starts[segment], layout.shape, layout.bits, log, segment, ids)
  } by {
    portion = portion_of(plan, segment, portions)
    portion_has_steps(
      rows,
      log,
      plan,
      layout,
      portion_start(portion, plan),
      portion_start(portion + 1, plan),
      segment,
    )
  }
}

proof fn portion_has_steps(
  rows: [u8],
  log: Sequence,
  plan: Plan,
  layout: Layout,
  first: Int,
  end: Int,
  segment: Int,
) {
  require has_portion(rows, log, plan, layout, first, end),
    first <= segment < end,
    segment < plan.stretches.size
  claim has_steps(
    rows,
    layout.starts[segment],
    layout.shape,
    layout.bits,
    log,
    segment,
    plan.stretches[segment],
  )

  (from, to) = (layout.starts[first], layout.starts[end])
  copy_keeps_steps(
    rows[from..to],
    rows,
    from,
    layout.starts[segment] - from,
    layout.shape,
    layout.bits,
    log,
    segment,
    plan.stretches[segment],
  )
}

// The lemmas for nominees.stet.

part of nominees

proof fn allowances_fit(allowance: Int, tile_size: Int, share: Share) {
  require is_small(allowance, tile_size, share), allowance >= 0, tile_size >= 0
  claim 2 * allowance <= listing_limit(tile_size, share)
    and is_small(2 * allowance, 2 * tile_size, share)
}

proof fn has_none_after(log: Sequence, from: Int, to: Int, allowance: Int) {
  require log.calls <= from <= to, allowance >= 0
  claim are_excesses([], log, from, to, allowance)
}

proof fn excesses_add_up(
  first: [Found],
  second: [Found],
  sums: [Found],
  log: Sequence,
  from: Int,
  middle: Int,
  to: Int,
  allowance: Int,
) {
  require are_excesses(first, log, from, middle, allowance),
    are_excesses(second, log, middle, to, allowance)
  require if is_by_id(first) and is_by_id(second) { is_by_id(sums) }
  require every id: Id {
    excess_of(sums, id) == excess_of(first, id) + excess_of(second, id)
  }

  claim are_excesses(sums, log, from, to, 2 * allowance)
}

proof fn has_one_excess(excesses: [Found], id: Id) {
  require is_by_id(excesses)
  claim every one in excesses { one.id != id or excess_of(excesses, id) == one.count }
  claim (any one in excesses { one.id == id }) or excess_of(excesses, id) == 0
  decreases excesses.size

  if excesses.size > 0 { has_one_excess(excesses[..excesses.size - 1], id) }
}

proof fn keeps_those_above(block: [Found], id: Id, needed: Int) {
  require is_by_id(block), needed >= 0
  claim times_listed(block.filter(one => one.count > needed), id)
    == Int(excess_of(block, id) > needed)
  decreases block.size

  if block.size > 0 { keeps_those_above(block[..block.size - 1], id, needed) }
}

proof fn answer_has_excesses(
  found: [Found],
  excesses: [Found],
  log: Sequence,
  from: Int,
  to: Int,
  allowance: Int,
) {
  require 0 <= from <= to,
    allowance >= 0,
    log.is_answer(found, from, to, allowance),
    excesses.size == found.size
  require every k in 0..found.size {
    excesses[k].id == found[k].id and excesses[k].count == found[k].count - allowance
  }

  require every later in 0..found.size {
    every earlier in 0..later { found[earlier].id <= found[later].id }
  }

  claim are_excesses(excesses, log, from, to, allowance)

  prove every later in 0..found.size {
    every earlier in 0..later { found[earlier].id != found[later].id }
  }

  prove every id: Id {
    0
      <= excess_of(excesses, id)
      <= log.calls_for(id, from, to)
      <= allowance + excess_of(excesses, id)
  } by {
    sequence.counts_are_bounded(log, id, from, to)
  }
}

proof fn excesses_are_small(excesses: [Found], log: Sequence, from: Int, to: Int, allowance: Int) {
  require are_excesses(excesses, log, from, to, allowance), 0 <= from <= to
  claim is_by_id(excesses) and are_small(excesses)

  prove every one in excesses { 0 <= one.count <= 1 << 48 } by { has_one_excess(excesses, one.id) }
}

// Reserves a column of the ledger for each nominee, for as long as its block lasts.

import ./alphabet { Id }
import ./blocks { TileBits }
import ./ledger
import ./plan { Column, Lease, Plan, StretchBits }
import ./sequence { Sequence }

// Whether each of some reasons has its column for the calls `from..to`.
pub spec fn is_given(given: [Column], ids: [Id], planned: Plan, from: Int, to: Int) -> Bool {
  given.size == ids.size
    and every k, id in ids { planned.keeps(Lease { id, column: given[k], from, to }) }
}

// The same, for the first blocks of a level.
pub spec fn are_given(
  given: [List<Column>],
  nominated: [List<Id>],
  planned: Plan,
  tile_size: Int,
) -> Bool {
  opaque

  given.size <= nominated.size and every index, own in given {
    is_given(own, nominated[index], planned, index * tile_size, (index + 2) * tile_size)
  }
}

// Returns the plan, and the columns in the nominees' order.
pub fn give(
  log: Sequence,
  nominated: [List<List<Id>>],
  tile_bits: TileBits,
  stretch_bits: StretchBits,
) -> (Plan, List<List<List<Column>>>) {
  require tile_bits + nominated.size <= 56
  proved require every level, by_block in nominated {
    (by_block.size - 1) * (1 << (tile_bits + level)) < log.calls
      and are_known(by_block, log.reasons.size)
  }

  claim result.0.stretch_bits == stretch_bits and ledger.is_plan_for(result.0, log)
  claim result.1.size == nominated.size
  claim every level, by_block in nominated {
    result.1[level].size == by_block.size
      and are_given(result.1[level], by_block, result.0, 1 << (tile_bits + level))
  }

  var planned = Plan.new(log.reasons.size, stretch_bits)
  var given = List.filled(nominated.size, List<List<Column>>())
  count = (log.calls + (1 << stretch_bits) - 1) >> stretch_bits
  prove (count - 1) << stretch_bits < log.calls <= count << stretch_bits
  for stretch in 0..count {
    invariant planned.stretch_bits == stretch_bits
      and planned.stretches.size == stretch
      and planned.reason_count() == log.reasons.size
      and given.size == nominated.size

    give_stretch(edit planned, edit given, nominated, tile_bits)
  }

  (planned, given)
}

// Higher levels go first, which gives the most common reasons the first columns.
fn give_stretch(
  edit planned: Plan,
  edit given: [List<List<Column>>],
  nominated: [List<List<Id>>],
  tile_bits: TileBits,
) {
  spec end = (old planned).start + (1 << (old planned).stretch_bits)

  require tile_bits + nominated.size <= 56, given.size == nominated.size
  proved require every level, by_block in nominated {
    is_up_to(given[level], by_block, planned, 1 << (tile_bits + level), planned.start)
  }

  proved require planned.start <= 1 << 48
    and every by_block in nominated { are_known(by_block, planned.reason_count()) }

  claim planned.stretch_bits == (old planned).stretch_bits
    and planned.reason_count() == (old planned).reason_count()
  claim planned.start == end and planned.stretches.size == (old planned).stretches.size + 1
  claim every level, by_block in nominated {
    is_up_to(given[level], by_block, planned, 1 << (tile_bits + level), end)
  }

  for level in reverse 0..nominated.size {
    invariant every other, by_block in nominated {
      is_up_to(
        given[other],
        by_block,
        planned,
        1 << (tile_bits + other),
        if other < level { planned.start } else { end },
      )
    }

    give_level(edit planned, edit given[level], nominated[level], 1 << (tile_bits + level))
  }

  planned.end_stretch()
}

// Gives columns to a level's blocks that start in this stretch.
fn give_level(
  edit planned: Plan,
  edit given: List<List<Column>>,
  nominated: [List<Id>],
  tile_size: Size,
) {
  proved require is_up_to(given, nominated, planned, tile_size, planned.start)
  proved require are_known(nominated, planned.reason_count())
  claim planned.keeps_all_of(old planned) and planned.stretches == (old planned).stretches
  claim is_up_to(given, nominated, planned, tile_size, planned.start + (1 << planned.stretch_bits))

  end = planned.start + (1 << planned.stretch_bits)
  while given.size < nominated.size and i128(given.size) * tile_size < end {
    invariant is_up_to(given, nominated, planned, tile_size, planned.start)
    decreases nominated.size - given.size

    from = Int(i128(given.size) * tile_size)
    own = give_block(edit planned, nominated[given.size], proof_only(from), from + 2 * tile_size)
    given.push(own)
  }
}

inline fn give_block(edit planned: Plan, ids: [Id], from: ProofOnly<Int>, to: Int) -> List<Column> {
  proved require planned.start <= from and every id in ids { id < planned.reason_count() }
  claim planned.keeps_all_of(old planned) and planned.stretches == (old planned).stretches
  claim is_given(result, ids, planned, from, to)

  var given = List<Column>()
  given.reserve_exact(ids.size)
  for id in ids { given.push(planned.reserve(id, to)) }

  given
}

pub spec fn are_known(nominated: [List<Id>], reason_count: Int) -> Bool {
  every ids in nominated {
    every id in ids { id < reason_count }
  }
}

// Whether each block that starts before a position has its columns.
spec fn is_up_to(
  given: [List<Column>],
  nominated: [List<Id>],
  planned: Plan,
  tile_size: Int,
  position: Int,
) -> Bool {
  given.size <= nominated.size
    and are_given(given, nominated, planned, tile_size)
    and (given.size == nominated.size or given.size * tile_size >= position)
}

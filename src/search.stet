// Finds the reasons above a cutoff without any candidates to go by.

part of sequence

// A reason, and how many of a range's calls it has.
pub data Found { id: Id, count: Int }

pub spec fn times_listed(found: [Found], id: Id) -> Int { found.count(one => one.id == id) }

// Whether each of these counts is right for the calls `from..to`, and is above the cutoff.
pub spec fn Sequence.are_counted(self, found: [Found], from: Int, to: Int, cutoff: Int) -> Bool {
  every one in found {
    one.count == @calls_for(one.id, from, to) and one.count > cutoff
  }
}

// Whether this lists just the reasons that have more than `cutoff` of the calls `from..to`, each
// once and with its count.
pub spec fn Sequence.is_answer(self, found: [Found], from: Int, to: Int, cutoff: Int) -> Bool {
  @are_counted(found, from, to, cutoff) and every id: Id {
    times_listed(found, id) == Int(@calls_for(id, from, to) > cutoff)
  }
}

// Returns each reason that has more than `cutoff` of the calls `from..to`. It reads the rare calls
// unless their peaks rule them all out.
pub inline fn Sequence.search(self, from: Size, to: Size, cutoff: Size) -> List<Found> {
  require from <= to <= @calls
  claim @is_answer(result, from, to, cutoff)

  if from == to { return [] }

  edge = next_edge(from)
  if to <= edge and @rare_limit(from, to) <= cutoff { return @search_common(from, to, cutoff) }
  if edge < to <= edge + segment_size and @search_across(from, edge, to, cutoff) is some(found) {
    return found
  }

  @search_every_call(from, to, cutoff)
}

inline fn Sequence.search_common(self, from: Size, to: Size, cutoff: Size) -> List<Found> {
  require from < to <= min(next_edge(from), @calls)
  claim @are_counted(result, from, to, cutoff)
  claim every id: Id {
    times_listed(result, id)
      == Int(not @is_rare_in(id, from / segment_size) and @calls_for(id, from, to) > cutoff)
  }

  common = @segments[from / segment_size].common
  counts = @digit_counts(from, to)
  bar = i32(min(cutoff, segment_size))
  var found = List<Found>()
  var above: u64 = masks.bitmask_x16(digit => counts[digit] > bar) & ~(u16(1) << rare_digit)

  while above != 0 {
    invariant every digit in 0..64 {
      not has_bit(above, digit) or (digit < rare_digit and counts[digit] > cutoff)
    }

    invariant every id: Id {
      times_listed(found, id) + Int(has_bit(above, digit_in(common, id)))
        == Int(digit_in(common, id) < rare_digit and @calls_for(id, from, to) > cutoff)
    }

    digit = masks.first_set_bit(above)
    found.push(Found { id: common[digit], count: counts[digit] })
    above = masks.clear_first_set_bit(above)
  }

  found
}

// The part of a range that's on one side of a segment's edge.
type Side { from: Size, to: Size, own: read Segment, counts: [i32; 16], rare_limit: Size }

spec fn Sequence.has_side(self, side: Side) -> Bool {
  side.from < side.to <= min(next_edge(side.from), @calls)
    and side.own == @segments[side.from / segment_size]
    and (every digit in 0..rare_digit {
      @is_digit_count(side.counts[digit], digit, side.from, side.to)
    })
    and every id: Id {
      not side.is_rare(id) or @calls_for(id, side.from, side.to) <= side.rare_limit
    }
}

spec fn Side.is_rare(self, id: Id) -> Bool { digit_in(@own.common, id) == rare_digit }

// Searches the calls on both sides of a segment's edge. It's none if a reason that's rare on both
// could be above the cutoff.
simd fn Sequence.search_across(
  self,
  from: Size,
  edge: Size,
  to: Size,
  cutoff: Size,
) -> List<Found>? {
  require edge == next_edge(from), edge < to <= min(edge + segment_size, @calls)
  claim if result is some(found) { @is_answer(found, from, to, cutoff) }

  limits = [@rare_limit(from, edge), @rare_limit(edge, to)]
  if limits[0] + limits[1] > cutoff { return none }

  (first, second) = (@side(from, edge, limits[0]), @side(edge, to, limits[1]))
  var found = List<Found>()
  @search_side(edit found, first, second, cutoff)
  @search_side(edit found, second, first, cutoff)
  found
}

inline fn Sequence.side(self, from: Size, to: Size, rare_limit: Size) -> Side {
  require from < to <= min(next_edge(from), @calls)
  proved require every id: Id {
    not @is_rare_in(id, from / segment_size) or @calls_for(id, from, to) <= rare_limit
  }

  claim @has_side(result)
    and result.from == from
    and result.to == to
    and result.rare_limit == rare_limit

  Side {
    from,
    to,
    own: @segments[from / segment_size],
    counts: @digit_counts(from, to),
    rare_limit,
  }
}

// Adds the reasons that are common on this side. Those that are common on both go with the earlier.
inline fn Sequence.search_side(
  self,
  edit found: List<Found>,
  side: Side,
  other: Side,
  cutoff: Size,
) {
  spec from = min(side.from, other.from)
  spec to = max(side.to, other.to)

  proved require @has_side(side)
    and @has_side(other)
    and (side.to == other.from or other.to == side.from)
  proved require @are_counted(found, from, to, cutoff)
  claim @are_counted(found, from, to, cutoff)
  claim every id: Id {
    times_listed(found, id) - times_listed(old found, id) == Int(
      not side.is_rare(id)
        and (side.from < other.from or other.is_rare(id))
        and @calls_for(id, from, to) > cutoff
    )
  }

  for digit in 0..rare_digit {
    invariant every id: Id {
      times_listed(found, id) - times_listed(old found, id) == Int(
        digit_in(side.own.common, id) < digit
          and (side.from < other.from or other.is_rare(id))
          and @calls_for(id, from, to) > cutoff
      )
    }

    id = side.own.common[digit]
    var count = Int(side.counts[digit])
    if side.own.digit_of(id) != digit { continue }

    other_digit = other.own.digit_of(id)
    if other_digit != rare_digit {
      if other.from < side.from { continue }
      count += other.counts[other_digit]
    } else {
      if count + other.rare_limit <= cutoff { continue }
      count += @count(id, other.from, other.to)
    }

    prove count == @calls_for(id, from, to)
    if count > cutoff { found.push(Found { id, count }) }
  }
}

simd fn Sequence.search_every_call(self, from: Size, to: Size, cutoff: Size) -> List<Found> {
  require from < to <= @calls
  claim @is_answer(result, from, to, cutoff)

  simd512.enable()
  var sieve = Sieve { counts: Map(), bins: none, cutoff }
  if to - from <= u32.max_value() / room_per_call {
    // If there are far more reasons than calls, several share each bin.
    var bins = Bins.new(min(@reasons.size, max(to - from + 1, 4096)), @reasons.size)
    @add_to(edit bins, from, to)
    if @reasons.size <= bins.counts.size {
      prove every id: Id { @calls_for(id, from, to) == (bins.counts.get(id) else 0) }

      prove every id: Id { @calls_for(id, from, to) <= to - from } by {
        counts_are_bounded(self, id, from, to)
      }

      return bins_above(bins.counts, u32(min(cutoff, to - from)))
    }

    sieve.bins = bins
  }

  prove every id: Id { sieve.has_all_of(id) or @calls_for(id, from, to) <= cutoff }
  @add_to(edit sieve, from, to)
  counts_above(sieve.counts, cutoff)
}

inline fn bins_above(bins: [u32], bar: u32) -> List<Found> {
  require bins.size % 64 == 0, bins.size <= 1 << 32
  claim every one in result {
    one.id < bins.size and one.count == bins[one.id] and one.count > bar
  }

  claim every id: Id {
    times_listed(result, id) == Int(id < bins.size and bins[id] > bar)
  }

  var found = List<Found>()
  for run in 0..bins.size / 64 {
    invariant every one in found {
      one.id < bins.size and one.count == bins[one.id] and one.count > bar
    }

    invariant every id: Id {
      times_listed(found, id) == Int(id < 64 * run and bins[id] > bar)
    }

    counts = bins[64 * run..64 * run + 64]
    var above = masks.bitmask_x64(k => counts[k] > bar)
    while above != 0 {
      invariant every id: Id {
        times_listed(found, id) + Int(has_bit(above, id - 64 * run))
          == Int(id < 64 * run + 64 and bins[id] > bar)
      }

      k = masks.first_set_bit(above)
      found.push(Found { id: Id(64 * run + k), count: counts[k] })
      above = masks.clear_first_set_bit(above)
    }
  }

  found
}

inline fn counts_above(counts: Map<Id, Size>, cutoff: Size) -> List<Found> {
  claim every one in result { counts.get(one.id) == one.count and one.count > cutoff }
  claim every id: Id {
    times_listed(result, id) == Int((counts.get(id) else 0) > cutoff)
  }

  var found = List<Found>()
  for id, count in counts {
    if count > cutoff { found.push(Found { id, count }) }
  }

  found
}

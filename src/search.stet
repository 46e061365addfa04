// Finds the reasons above a cutoff without any candidates to go by.

part of sequence

// Calls `found` with each reason that has more than `cutoff` of the calls `from..to`, and its
// count. It has no candidates to go by, and reads the rare calls unless their peaks rule them all
// out.
pub inline fn Sequence.search(self, from: Size, to: Size, cutoff: Size, found: fn(Id, Int)) {
  if from >= to { return }

  edge = (from / segment_size + 1) * segment_size
  if to <= edge and @rare_limit(from, to) <= cutoff {
    start = @start_at(from)
    counts = @digit_counts(from, to)
    bar = i32(min(cutoff, segment_size))
    var above = masks.bitmask_x16(digit => counts[digit] > bar) & ~(u16(1) << rare_digit)
    while above != 0 {
      digit = above.trailing_zeros()
      found(start.own.common[digit], counts[digit])
      above &= above - 1
    }

    return
  }

  across = if edge < to <= edge + segment_size {
    @search_across(from, edge, to, cutoff)
  } else {
    none
  }

  for (id, count) in (across else @search_every_call(from, to, cutoff)) {
    if count > cutoff { found(id, count) }
  }
}

// Returns the reasons that could have more than `cutoff` of the calls on both sides of a segment's
// edge, with their counts. It's none if one that's rare on both sides could.
simd fn Sequence.search_across(
  self,
  from: Size,
  edge: Size,
  to: Size,
  cutoff: Size,
) -> List<(Id, Int)>? {
  limits = [@rare_limit(from, edge), @rare_limit(edge, to)]
  if limits[0] + limits[1] > cutoff { return none }

  ranges = [(from, edge), (edge, to)]
  starts = [@start_at(from), @start_at(edge)]
  counts = [@digit_counts(from, edge), @digit_counts(edge, to)]
  var found = List<(Id, Int)>()
  for side in 0..2 {
    other = 1 - side
    for digit in 0..rare_digit {
      id = starts[side].own.common[digit]
      count = Int(counts[side][digit])
      if starts[side].digit_of(id) != digit { continue }

      other_digit = starts[other].digit_of(id)
      if other_digit != rare_digit {
        if side == 0 { found.push((id, count + counts[other][other_digit])) }
      } else if count + limits[other] > cutoff {
        found.push((id, count + @count(id, ranges[other].0, ranges[other].1)))
      }
    }
  }

  found
}

simd fn Sequence.search_every_call(self, from: Size, to: Size, cutoff: Size) -> List<(Id, Int)> {
  simd512.enable()

  var sieve = Sieve { counts: Map(), bins: none, cutoff }
  if to - from <= u32.max_value() {
    // If there are far more reasons than calls, several share each bin.
    bin_bits = max(min(@reasons.size - 1, max(to - from, 4095)).bit_width(), 6)
    var bins = Bins {
      counts: List.filled(1 << bin_bits, 0),
      mask: Id((1 << bin_bits) - 1),
      reason_count: @reasons.size,
    }

    @add_to(edit bins, from, to)
    if @reasons.size <= bins.counts.size {
      return bins_above(bins.counts, u32(min(cutoff, to - from)))
    }

    sieve.bins = bins
  }

  @add_to(edit sieve, from, to)
  sieve.counts.filter_map((id, count) => if count > cutoff { (id, count) } else { none })
}

inline fn bins_above(bins: [u32], bar: u32) -> List<(Id, Int)> {
  var found = List<(Id, Int)>()
  for start in 0..bins.size by 64 {
    run = bins[start..start + 64]
    var above = masks.bitmask_x64(k => run[k] > bar)
    while above != 0 {
      id = start + above.trailing_zeros()
      found.push((Id(id), bins[id]))
      above &= above - 1
    }
  }

  found
}

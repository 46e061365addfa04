// The log's reasons, compressed, in a form that counts a reason without reading the calls one by
// one.
//
// The log is cut into segments. Each picks its 15 most common reasons, so one that surges is common
// while it does, and gives each call a digit. The last digit stands for all the other reasons,
// whose calls are in the segment's row of rare ids as well.

import masks
import cpu/simd
import cpu/simd512
import ./alphabet { Alphabet, Id, Reason }
import ./counters { Bins, Counter, LowIds, Sieve }
import ./lines { Digit, Line, Place, line_size }
import ./pieces { Pieces, pieces_per_round }
import ./rare { HighBits, RareRow }

// It's as long as it can be while the counts within it fit in 16 bits.
pub const segment_bits = 16
pub const segment_size = 1 << segment_bits
const lines_per_segment = segment_size / line_size

pub const rare_digit = 15

// `common` has each digit's id. Those that have none repeat the first.
type Segment { common: [Id; 16], rare_at: Size, rare_calls: u16, high_bits: u8 }

// A line's peak is at least the most calls that any rare reason has in it. Entry n adds them up for
// the lines before line n.
type Peaks = [u16; lines_per_segment + 1]

pub type Sequence {
  pub readonly calls: Size,
  pub readonly reasons: List<Reason>,
  segments: List<Segment>,
  lines: List<Line>,
  rare_rows: List<u8>,
  peaks: List<Peaks>,
}

// One end of a range that has calls. It's in the segment and the line of the call that it touches.
pub type End { pub readonly segment: Size, own: read Segment, place: Place }

type Written { common: [Id; 16], rare_calls: u16, high_bits: u8, rare_row: List<u8>, peaks: Peaks }

// A digit's distance from the rare one. It's this wide so that vectors can look it up.
type Distance = u32 where it <= rare_digit

type Attempt = written(Written) | unknown(List<Reason>)

pub fn Sequence.new(log: [Reason]) -> Sequence {
  // Most reasons are met at the start. A segment that meets a new one is written again once it has
  // been added, which saves a pass over the whole log to look for them.
  var alphabet = Alphabet.new()
  alphabet.add(log.first_items(4 * segment_size))

  count = log.size.ceil_div(segment_size)
  var lines = List.filled(log.size.ceil_div(line_size), Line.blank())
  var rare_rows = Pieces.new(4 * line_size * lines.size)
  var segments = List<Segment>(), peaks = List<Peaks>()
  segments.reserve_exact(count)
  peaks.reserve_exact(count)
  for first in 0..count by pieces_per_round {
    in_round = min(count - first, pieces_per_round)
    var attempts = pieces.map_chunks(
      edit lines,
      lines_per_segment,
      first,
      in_round,
      (index, edit own) => { write_segment(log, index, alphabet, edit own) },
    )

    for attempt in attempts {
      if attempt is :unknown(reasons) { alphabet.add(reasons) }
    }

    written = pieces.map_chunks(
      edit lines,
      lines_per_segment,
      first,
      in_round,
      (index, edit own) => {
        if attempts[index - first] is :written(_) { return none }
        some(write_segment(log, index, alphabet, edit own))
      },
    )

    for k, again in take written {
      if take again is some(attempt) { attempts[k] = attempt }
    }

    var rows = List<[u8]>()
    for attempt in attempts {
      :written(segment) = attempt else panic("the segment's reasons have been added")
      rows.push(segment.rare_row)
    }

    for k, rare_at in rare_rows.add(rows) {
      :written(segment) = attempts[k] else panic("the segment's reasons have been added")
      segments.push(Segment {
        common: segment.common,
        rare_at,
        rare_calls: segment.rare_calls,
        high_bits: segment.high_bits,
      })

      peaks.push(segment.peaks)
    }
  }

  Sequence {
    calls: log.size,
    reasons: copy alphabet.reasons,
    segments,
    lines,
    rare_rows: rare_rows.finish(),
    peaks,
  }
}

// Returns the start of a range whose first call is at `from`.
pub inline fn Sequence.start_at(self, from: Size) -> End {
  segment = from / segment_size
  End { segment, own: @segments[segment], place: @lines[from / line_size].before(from) }
}

// Returns the end of a range whose last call is just before `to`.
pub inline fn Sequence.end_at(self, to: Size) -> End {
  last = Size(to - 1)
  segment = last / segment_size
  End { segment, own: @segments[segment], place: @lines[last / line_size].after(last) }
}

// Returns the digit that a reason has in this end's segment.
pub inline fn End.digit_of(self, id: Id) -> Digit {
  (masks.bitmask_x16(digit => @own.common[digit] == id) | (1 << rare_digit)).trailing_zeros()
}

// Returns how many calls have a digit, from the start of the segment up to this end.
pub inline fn End.rank(self, digit: Digit) -> Int { @place.rank(digit) }

// Returns how many rare calls this end's segment has.
pub inline fn End.rare_calls(self) -> Size { @own.rare_calls }

pub fn Sequence.rare_calls(self, segment: Size) -> Size { @segments[segment].rare_calls }

// Returns at least the most calls that a rare reason has in a segment.
pub fn Sequence.rare_limit_in(self, segment: Size) -> Int {
  @rare_limit(segment * segment_size, min((segment + 1) * segment_size, @calls))
}

// Returns how many of the calls `from..to` a reason has. Where it's rare, that takes a step for
// each 64 rare calls.
pub simd fn Sequence.count(self, id: Id, from: Size, to: Size) -> Int {
  var count = 0
  @each_part(from, to, (start, end) => {
    digit = start.digit_of(id)
    (before, through) = (start.rank(digit), end.rank(digit))
    count += if digit == rare_digit {
      @rare_row(start).count(id, before, through)
    } else {
      through - before
    }
  })

  count
}

// Returns how many of the calls `from..to` each of some reasons has.
pub simd fn Sequence.count_each(self, ids: [Id], from: Size, to: Size) -> List<Int> {
  simd512.enable()

  // Counting a few singly is quicker than reading every call. Those with the highest ids are
  // chosen, so that the rest need few bins. Ids that are too high for a bin share some spare ones.
  singly = 16
  if ids.size <= singly { return ids.map(id => @count(id, from, to)) }

  apart = ids.sorted()[ids.size - singly]
  var low = LowIds { counts: List.filled(Int(apart) + 64, 0), apart }
  @add_to(edit low, from, to)
  ids.map(id => if id < apart { low.counts[id] } else { @count(id, from, to) })
}

// Adds the calls `from..to` to a counter.
pub inline fn Sequence.add_to<C: Counter>(self, edit counter: C, from: Size, to: Size) {
  @each_part(from, to, (start, end) => {
    (row, before, through) = (@rare_row(start), start.rank(rare_digit), end.rank(rare_digit))
    row.prefetch(before, min(through, before + 1024))
    row.add_to(edit counter, before, through)
  })

  @add_common_to(edit counter, from, to)
}

// Does what `add_to` does, but leaves out the rare calls.
pub inline fn Sequence.add_common_to<C: Counter>(self, edit counter: C, from: Size, to: Size) {
  @each_part(from, to, (start, end) => {
    counts = digit_counts(start, end)
    for digit in 0..rare_digit { counter.add(start.own.common[digit], counts[digit]) }
  })
}

// Calls `found` with each reason that has more than `cutoff` of the calls `from..to`, and its
// count. It has no candidates to go by, and reads the rare calls unless their peaks rule them all
// out.
pub inline fn Sequence.search(self, from: Size, to: Size, cutoff: Size, found: fn(Id, Int)) {
  if from >= to { return }

  edge = (from / segment_size + 1) * segment_size
  if to <= edge and @rare_limit(from, to) <= cutoff {
    start = @start_at(from)
    counts = digit_counts(start, @end_at(to))
    bar = i32(min(cutoff, segment_size))
    var above = masks.bitmask_x16(digit => counts[digit] > bar) & ~(u16(1) << rare_digit)
    while above != 0 {
      digit = above.trailing_zeros()
      found(start.own.common[digit], counts[digit])
      above &= above - 1
    }

    return
  }

  across = if edge < to <= edge + segment_size {
    @search_across(from, edge, to, cutoff)
  } else {
    none
  }

  for (id, count) in (across else @search_every_call(from, to, cutoff)) {
    if count > cutoff { found(id, count) }
  }
}

// Starts to fetch what it takes to count a common reason up to about this position.
pub inline fn Sequence.prefetch(self, position: Size) {
  if @lines.get(position / line_size) is some(line) { line.prefetch(position) }
  @segments.prefetch(position / segment_size)
}

// Starts to fetch the peaks that a search from about this position reads.
pub inline fn Sequence.prefetch_peaks(self, position: Size) {
  if @peaks.get(position / segment_size) is some(peaks) {
    peaks.prefetch(position / line_size % lines_per_segment)
  }
}

pub fn Sequence.size_in_bytes(self) -> Int {
  (80 + 514) * @segments.size + 160 * @lines.size + @rare_rows.size + 4 * @reasons.size
}

// Calls `visit` with the ends of each part of `from..to` that's in one segment.
inline fn Sequence.each_part(self, from: Size, to: Size, visit: fn(End, End)) {
  var start = from
  while start < to {
    end = min(to, (start / segment_size + 1) * segment_size)
    visit(@start_at(start), @end_at(end))
    start = end
  }
}

// Returns the rare calls of an end's segment.
pub inline fn Sequence.rare_row(self, end: End) -> RareRow {
  RareRow.new(@rare_rows[end.own.rare_at..], HighBits(end.own.high_bits), proof_only([]))
}

inline fn digit_counts(start: End, end: End) -> [i32; 16] { start.place.counts_up_to(end.place) }

// Returns at least the most calls that a rare reason has in `from..to`, which is in one segment.
inline fn Sequence.rare_limit(self, from: Size, to: Size) -> Int {
  require from < to

  peaks = @peaks[from / segment_size]
  Int(peaks[(to - 1) / line_size % lines_per_segment + 1])
    - peaks[from / line_size % lines_per_segment]
}

// Returns the reasons that could have more than `cutoff` of the calls on both sides of a segment's
// edge, with their counts. It's none if one that's rare on both sides could.
simd fn Sequence.search_across(
  self,
  from: Size,
  edge: Size,
  to: Size,
  cutoff: Size,
) -> List<(Id, Int)>? {
  limits = [@rare_limit(from, edge), @rare_limit(edge, to)]
  if limits[0] + limits[1] > cutoff { return none }

  ranges = [(from, edge), (edge, to)]
  starts = [@start_at(from), @start_at(edge)]
  counts = [digit_counts(starts[0], @end_at(edge)), digit_counts(starts[1], @end_at(to))]
  var found = List<(Id, Int)>()
  for side in 0..2 {
    other = 1 - side
    for digit in 0..rare_digit {
      id = starts[side].own.common[digit]
      count = Int(counts[side][digit])
      if starts[side].digit_of(id) != digit { continue }

      other_digit = starts[other].digit_of(id)
      if other_digit != rare_digit {
        if side == 0 { found.push((id, count + counts[other][other_digit])) }
      } else if count + limits[other] > cutoff {
        found.push((id, count + @count(id, ranges[other].0, ranges[other].1)))
      }
    }
  }

  found
}

simd fn Sequence.search_every_call(self, from: Size, to: Size, cutoff: Size) -> List<(Id, Int)> {
  simd512.enable()

  var sieve = Sieve { counts: Map(), bins: none, cutoff }
  if to - from <= u32.max_value() {
    // If there are far more reasons than calls, several share each bin.
    bin_bits = max(min(@reasons.size - 1, max(to - from, 4095)).bit_width(), 6)
    var bins = Bins {
      counts: List.filled(1 << bin_bits, 0),
      mask: Id((1 << bin_bits) - 1),
      reason_count: @reasons.size,
    }

    @add_to(edit bins, from, to)
    if @reasons.size <= bins.counts.size {
      return bins_above(bins.counts, u32(min(cutoff, to - from)))
    }

    sieve.bins = bins
  }

  @add_to(edit sieve, from, to)
  sieve.counts.filter_map((id, count) => if count > cutoff { (id, count) } else { none })
}

inline fn bins_above(bins: [u32], bar: u32) -> List<(Id, Int)> {
  var found = List<(Id, Int)>()
  for start in 0..bins.size by 64 {
    run = bins[start..start + 64]
    var above = masks.bitmask_x64(k => run[k] > bar)
    while above != 0 {
      id = start + above.trailing_zeros()
      found.push((Id(id), bins[id]))
      above &= above - 1
    }
  }

  found
}

simd fn write_segment(log: [Reason], index: Size, alphabet: Alphabet, edit own: [Line]) -> Attempt {
  simd512.enable()
  simd.enable_gathers()
  calls = log.chunk_up_to(index, segment_size)
  var ids = List<Id>.filled(own.size * line_size, 0)
  unknown = alphabet.translate(calls, edit ids[..calls.size])
  if not unknown.is_empty() { return :unknown(unknown) }

  common = most_common(ids[..calls.size], alphabet.reasons.size)
  ids[calls.size..].fill(common[0])  // No count reaches the padding, and it adds no rare calls.

  // A digit is kept as its distance from the rare one, so that a list of zeros is the start.
  var distances = List<Distance>.filled(alphabet.reasons.size, 0)
  for digit in reverse 0..rare_digit { distances[common[digit]] = Distance(rare_digit - digit) }

  var totals = [u32(0); 16], peaks: Peaks = [0; lines_per_segment + 1], rare_count: Size = 0
  for number, edit line in own {
    // This core will most likely write the next segment too.
    for k in 0..line_size by 16 {
      log.prefetch((index + 1) * segment_size + number * line_size + k)
    }

    var digits = [u8(0); line_size]
    start = number * line_size
    line_ids = ids[start..start + line_size]
    for k in 0..line_size { digits[k] = u8(distances[line_ids[k]]) ^ rare_digit }

    line.write(digits, edit totals, proof_only([]), proof_only(0))
    peaks[number + 1] = peaks[number] + gather_rare(digits, start, edit ids, edit rare_count)
  }

  high_bits = rare.high_bits_for(alphabet.reasons.size)
  rare_row = rare.packed(ids[..rare_count.round_up(rare.group_size)], high_bits)
  :written(Written {
    common,
    rare_calls: u16(rare_count),
    high_bits: u8(high_bits),
    rare_row,
    peaks,
  })
}

// Returns the 15 most common ids in a sample. A poor choice would cost only time and memory.
inline fn most_common(ids: [Id], reason_count: Size) -> [Id; 16] {
  stride = (ids.size / 4096) | 1
  var counts = List<u16>.filled(reason_count, 0)
  for position in 0..ids.size by stride { counts[ids[position]] += 1 }

  // The best so far are in order, and the last place is for the one that drops out.
  var best = [(u16(0), ids[0]); 16]
  for position in 0..ids.size by stride {
    id = ids[position]
    count = replace(edit counts[id], 0)
    var place = rare_digit
    while place > 0 and best[place - 1].0 < count {
      best[place] = best[place - 1]
      place -= 1
    }

    best[place] = (count, id)
  }

  var common = [best[0].1; 16]
  for digit in 0..rare_digit {
    if best[digit].0 > 0 { common[digit] = best[digit].1 }
  }

  common
}

// Moves the rare ids of the line that's at `start` to follow the `kept` earlier ones, at the front
// of `ids`. Returns the line's peak, for which ids may share a count.
inline fn gather_rare(
  digits: [u8; line_size],
  start: Size,
  edit ids: [Id],
  edit kept: Size,
) -> u16 {
  var counts = [u16(0); 1024], peak: u16 = 0
  for run in 0..line_size by 64 {
    var left = masks.bitmask_x64(k => digits[run + k] == rare_digit)
    while left != 0 {
      id = ids[start + run + left.trailing_zeros()]
      ids[kept] = id
      kept += 1
      counts[id % 1024] += 1
      peak = max(peak, counts[id % 1024])
      left &= left - 1
    }
  }

  peak
}

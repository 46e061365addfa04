// Compresses one segment of the log.
//
// A segment picks its 15 most common reasons, so one that surges is common while it does, and gives
// each call a digit. The last digit stands for all the other reasons, whose calls are in the
// segment's row of rare ids as well.

part proofs/segments

import masks
import cpu/simd
import cpu/simd512
import ./alphabet { Id, Reason }
import ./counting { occurrences }
import ./limits { ReasonCount }
import ./lines { Digit, Line, line_size }
import ./pieces { largest_piece }
import ./rare { HighBits }

// It's as long as it can be while the counts within it fit in 16 bits.
pub const segment_bits = 16
pub const segment_size = 1 << segment_bits
pub const lines_per_segment = segment_size / line_size

pub const rare_digit = 15

// `common` has each digit's id. Those that have none repeat the first. The segment's lines, row and
// peaks are stored elsewhere, and `model` says what they have to be.
pub type Segment {
  pub readonly common: [Id; 16],
  pub readonly rare_at: Size,
  pub readonly rare_calls: u16,
  pub readonly high_bits: u8 where it <= 24,
  pub readonly model: ProofOnly<Model>,
}
  claim @model.calls.common == @common and @model.is_sound(@rare_calls, HighBits(@high_bits))

// A line's peak is at least the most calls that any rare reason has in it. Entry n adds them up for
// the lines before line n.
pub type Peaks = [u16; lines_per_segment + 1]

pub type Written {
  pub readonly segment: Segment,
  pub readonly rare_row: List<u8>,
  pub readonly peaks: Peaks,
}
  claim @rare_row == @segment.model.row and @peaks == @segment.model.peaks
  claim @rare_row.size <= largest_piece

// A segment's calls, uncompressed. The digits are padded to whole lines.
pub spec data Calls { ids: List<Id>, digits: List<u8>, common: [Id; 16], reason_count: Int }

pub spec data Model { calls: Calls, lines: List<Line>, peaks: Peaks, rare: List<Id>, row: List<u8> }

// A digit's distance from the rare one. It's this wide so that vectors can look it up.
type Distance = u32 where it <= rare_digit

pub spec fn digit_in(common: [Id; 16], id: Id) -> Int {
  opaque

  claim 0 <= result <= rare_digit and (result == rare_digit or common[result] == id)
  claim every digit in 0..result { common[digit] != id }

  common[..rare_digit].find_where(other => other == id) else rare_digit
}

pub spec fn Model.is_sound(self, rare_calls: Int, high_bits: HighBits) -> Bool {
  opaque

  @calls.are_consistent()
    and @calls.digits.size == line_size * @lines.size
    and (every number, line in @lines { line.holds(@calls.digits, number * line_size) })
    and @calls.have_peaks(@peaks, @lines.size)
    and rare_calls == @calls.rare_before(@calls.digits.size)
    and @calls.are_gathered(@rare, @calls.digits.size)
    and rare.is_row(@row, high_bits, @rare)
}

// Writes the lines of a segment whose `size` calls have the first of these ids. The rest are room
// for padding. `upcoming` is what this core will most likely write next.
pub simd fn write(
  take ids: List<Id>,
  size: Size,
  reason_count: ReasonCount,
  upcoming: [Reason],
  edit own: [Line],
) -> Written {
  require 0 < size <= segment_size,
    own.size == size.ceil_div(line_size),
    ids.size == own.size * line_size
  proved require every k in 0..size { ids[k] < reason_count }
  claim result.segment.model.calls.ids == ids[..size] and result.segment.model.lines == own
  claim result.segment.model.calls.reason_count == reason_count

  simd512.enable()
  simd.enable_gathers()
  common = most_common(ids[..size], reason_count)
  spec calls = calls_of(ids[..size], common, reason_count)

  // The first digit's reason has a call, so the number of rare ones fits in 16 bits.
  prove calls.rare_before(calls.digits.size) < segment_size

  var padded = take ids
  padded[size..].fill(common[0])  // No count reaches the padding, and it adds no rare calls.
  (peaks, rare_calls) =
    write_lines(common, reason_count, upcoming, edit padded, edit own, proof_only(calls))

  high_bits = rare.high_bits_for(reason_count)
  gathered = padded[..rare_calls.round_up(rare.group_size)]
  rare_row = rare.packed(gathered, high_bits)
  spec model = Model { calls, lines: own, peaks, rare: gathered, row: rare_row }
  segment = Segment {
    common,
    rare_at: 0,
    rare_calls: u16(rare_calls),
    high_bits: u8(high_bits),
    model: proof_only(model),
  }

  Written { segment, rare_row, peaks }
}

// Returns the segment, with its row at this byte of the rows.
pub fn Segment.placed_at(self, rare_at: Size) -> Segment {
  claim result.rare_at == rare_at and result.model == @model

  Segment { ..self, rare_at }
}

// Returns the digit that a reason has here.
pub inline fn Segment.digit_of(self, id: Id) -> Digit {
  claim result == digit_in(@common, id)

  marked = masks.bitmask_x16(digit => @common[digit] == id) | (1 << rare_digit)

  masks.first_set_bit(marked)
}

// Returns the peaks and the number of rare calls, whose ids are left at the front of `ids`.
inline fn write_lines(
  common: [Id; 16],
  reason_count: Size,
  upcoming: [Reason],
  edit ids: [Id],
  edit own: [Line],
  calls: ProofOnly<Calls>,
) -> (Peaks, Size) {
  require own.size <= lines_per_segment, ids.size == own.size * line_size
  proved require calls.are_consistent()
    and calls.common == common
    and calls.reason_count == reason_count
  proved require calls.are_left(ids, 0) and every id in ids { id < reason_count }
  proved require calls.rare_before(ids.size) < segment_size
  claim every number, line in own { line.holds(calls.digits, number * line_size) }
  claim calls.have_peaks(result.0, own.size)
  claim result.1 == calls.rare_before(ids.size) and calls.are_gathered(ids, ids.size)

  distances = distances_for(common, reason_count)
  var totals = [u32(0); 16], peaks: Peaks = [0; lines_per_segment + 1], rare_calls: Size = 0
  for number in 0..own.size {
    spec start = number * line_size

    invariant calls.have_peaks(peaks, number) and peaks[number] <= calls.rare_before(start)

    for k in 0..line_size by 16 { upcoming.prefetch(number * line_size + k) }

    digits = digits_at(number * line_size, ids, distances, calls)
    own[number].write(digits, edit totals, proof_only(calls.digits), proof_only(start))
    peak = gather_rare(digits, number * line_size, edit ids, edit rare_calls, calls)
    peaks[number + 1] = peaks[number] + peak
  }

  (peaks, rare_calls)
}

// Returns the 15 most common ids in a sample. A poor choice would cost only time and memory.
inline fn most_common(ids: [Id], reason_count: Size) -> [Id; 16] {
  require 0 < ids.size <= segment_size
  proved require every id in ids { id < reason_count }
  claim every id in result { ids.has(id) }

  stride = (ids.size / 4096) | 1
  var counts = List<u16>.filled(reason_count, 0)
  for position in 0..ids.size by stride {
    invariant every count in counts {
      count <= if stride == 1 { position } else { position / 2 }
    }

    counts[ids[position]] += 1
  }

  // The best so far are in order, and the last place is for the one that drops out.
  var best = [(u16(0), ids[0]); 16]
  for position in 0..ids.size by stride {
    invariant every k in 0..16 { ids.has(best[k].1) }

    id = ids[position]
    count = replace(edit counts[id], 0)
    var place = rare_digit
    while place > 0 and best[place - 1].0 < count {
      best[place] = best[place - 1]
      place -= 1
    }

    best[place] = (count, id)
  }

  var common = [best[0].1; 16]
  for digit in 0..rare_digit {
    if best[digit].0 > 0 { common[digit] = best[digit].1 }
  }

  common
}

// A digit is kept as its distance from the rare one, so that a list of zeros is the start.
inline fn distances_for(common: [Id; 16], reason_count: Size) -> List<Distance> {
  proved require every id in common { id < reason_count }
  claim result.size == reason_count and are_distances(result, common)

  var distances = List<Distance>.filled(reason_count, 0)
  for digit in reverse 0..rare_digit {
    invariant every id: Id {
      id >= reason_count
        or digit_in(common, id) < digit
        or distances[id] == rare_digit - digit_in(common, id)
    }

    distances[common[digit]] = Distance(rare_digit - digit)
  }

  distances
}

// Returns the digits of the line that's at `start`.
inline fn digits_at(
  start: Size,
  ids: [Id],
  distances: [Distance],
  calls: ProofOnly<Calls>,
) -> [u8; line_size] {
  require start + line_size <= ids.size
  proved require calls.are_consistent()
    and calls.are_left(ids, start)
    and distances.size == calls.reason_count
    and are_distances(distances, calls.common)
  claim appears_at(calls.digits, result, start) and every digit in result { digit < 16 }

  var digits = [u8(0); line_size]
  line_ids = ids[start..start + line_size]
  for k in 0..line_size { digits[k] = u8(distances[line_ids[k]]) ^ rare_digit }

  digits
}

// Moves the rare ids of the line that's at `start` to follow the `kept` earlier ones, at the front
// of `ids`. Returns the line's peak, for which ids may share a count.
inline fn gather_rare(
  digits: [u8; line_size],
  start: Size,
  edit ids: [Id],
  edit kept: Size,
  calls: ProofOnly<Calls>,
) -> u16 {
  proved require calls.are_consistent() and appears_at(calls.digits, digits, start)
  proved require calls.are_compacted(ids, kept, start)
  claim calls.are_compacted(ids, kept, start + line_size)
  claim calls.have_peak(result, start, start + line_size)
  claim result <= calls.rare_before(start + line_size) - calls.rare_before(start)

  var counts = [u16(0); 1024], peak: u16 = 0
  for run in 0..line_size / 64 {
    spec first = start + 64 * run

    invariant calls.are_compacted(ids, kept, first)
      and calls.are_tallied(counts, peak, start, first)

    var left = masks.bitmask_x64(k => digits[64 * run + k] == rare_digit)
    spec var at = first
    while left != 0 {
      invariant every k in 0..64 {
        has_bit(left, k) == (first + k >= at and calls.digits[first + k] == rare_digit)
      }

      position = start + 64 * run + masks.first_set_bit(left)

      proof skips_common(calls, ids, kept, counts, peak, start, at, position)
      spec (ids_before, counts_before, peak_before) = (ids, counts, peak)
      id = ids[position]
      ids[kept] = id
      counts[id % 1024] += 1
      peak = max(peak, counts[id % 1024])
      proof keeps_rare(calls, ids_before, ids, kept, position)
      proof tallies_rare(calls, counts_before, counts, peak_before, peak, start, position, id)
      kept += 1
      left = masks.clear_first_set_bit(left)
      spec at = position + 1
    }

    proof skips_common(calls, ids, kept, counts, peak, start, at, first + 64)
  }

  peak
}

spec fn calls_of(ids: [Id], common: [Id; 16], reason_count: Int) -> Calls {
  opaque

  require 0 < ids.size <= segment_size
  require (every id in ids { id < reason_count }) and every id in common { id < reason_count }
  claim result.ids == ids and result.common == common and result.reason_count == reason_count
  claim result.are_consistent()

  digits = range_list(0, (ids.size + line_size - 1) / line_size * line_size)
    .map(k => u8(if k < ids.size { digit_in(common, ids[k]) } else { 0 }))
  Calls { ids, digits, common, reason_count }
}

pub spec fn Calls.are_consistent(self) -> Bool {
  0 < @ids.size <= segment_size
    and @digits.size == @ids.size.ceil_div(line_size) * line_size
    and (every k in 0..@ids.size {
      @digits[k] == digit_in(@common, @ids[k]) and @ids[k] < @reason_count
    })
    and (every k in @ids.size..@digits.size { @digits[k] == 0 })
    and every id in @common { id < @reason_count }
}

pub spec fn Calls.is_rare(self, id: Id) -> Bool { digit_in(@common, id) == rare_digit }

pub spec fn Calls.rare_before(self, position: Int) -> Int {
  occurrences(@digits, u8(rare_digit), position)
}

// Whether a row starts with the ids of the rare calls before `end`.
spec fn Calls.are_gathered(self, row: [Id], end: Int) -> Bool {
  end <= @digits.size
    and @rare_before(end) <= row.size
    and (every id in row { id < @reason_count })
    and every k in 0..min(end, @ids.size) {
      @digits[k] != rare_digit
        or (@rare_before(k) < @rare_before(end) and row[@rare_before(k)] == @ids[k])
    }
}

// Whether the padded ids are still in place from `start` on.
spec fn Calls.are_left(self, ids: [Id], start: Int) -> Bool {
  0 <= start <= ids.size and ids.size == @digits.size and every k in start..ids.size {
    ids[k] == if k < @ids.size { @ids[k] } else { @common[0] }
  }
}

spec fn Calls.are_compacted(self, ids: [Id], kept: Int, position: Int) -> Bool {
  opaque

  kept == @rare_before(position) and @are_gathered(ids, position) and @are_left(ids, position)
}

// Whether no rare reason has more than `peak` of the calls `from..to`.
pub spec fn Calls.have_peak(self, peak: Int, from: Int, to: Int) -> Bool {
  peak >= 0 and every id: Id {
    not @is_rare(id) or occurrences(@ids, id, to) - occurrences(@ids, id, from) <= peak
  }
}

spec fn Calls.have_peaks(self, peaks: Peaks, line_count: Int) -> Bool {
  opaque

  line_count <= lines_per_segment and every number in 0..line_count {
    @have_peak(peaks[number + 1] - peaks[number], number * line_size, (number + 1) * line_size)
  }
}

spec fn Calls.are_tallied(self, counts: [u16; 1024], peak: Int, from: Int, to: Int) -> Bool {
  opaque

  peak <= @rare_before(to) - @rare_before(from)
    and (every count in counts { count <= peak })
    and every id: Id {
      not @is_rare(id)
        or occurrences(@ids, id, to) - occurrences(@ids, id, from) <= counts[id % 1024]
    }
}

spec fn are_distances(distances: [Distance], common: [Id; 16]) -> Bool {
  every id: Id {
    id >= distances.size or distances[id] == rare_digit - digit_in(common, id)
  }
}

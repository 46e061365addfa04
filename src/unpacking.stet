// Reads the calls' reasons back out of the compressed log.

part of sequence

// Whether these are the reasons of the calls from `from` on.
pub spec fn Sequence.has_calls_at(self, from: Int, calls: [Reason]) -> Bool {
  0 <= from <= @ids.size - calls.size
    and every k, reason in calls { alphabet.is_id_of(@ids[from + k], reason, @reasons) }
}

// Fills `out` with the reasons of the calls from `from` on, on all cores.
pub fn Sequence.unpack(self, from: Size, edit out: [Reason]) {
  require from + out.size <= @calls
  claim @has_calls_at(from, out)

  out.parallel_chunks(segment_size, (start, edit chunk) => @unpack_chunk(from + start, edit chunk))
}

simd fn Sequence.unpack_chunk(self, from: Size, edit out: [Reason]) {
  require 0 < out.size <= segment_size, from + out.size <= @calls
  claim @has_calls_at(from, out)

  simd512.enable()
  size = min(next_edge(from) - from, out.size)
  @unpack_in_segment(from, edit out[..size])
  if size < out.size { @unpack_in_segment(from + size, edit out[size..]) }
}

inline fn Sequence.unpack_in_segment(self, from: Size, edit out: [Reason]) {
  require from < from + out.size <= min(next_edge(from), @calls)
  claim @has_calls_at(from, out)

  (start, end) = (@start_at(from), @end_at(from + out.size))
  proof can_unpack(self, start, from, end, from + out.size)
  (before, through) = (start.rank(rare_digit), end.rank(rare_digit))
  rare_ids = @rare_row(start).groups(before / group_size, through.ceil_div(group_size))
  digits = @digits_of(from, from + out.size)

  // With the common ids and the rare ones in one list, choosing between them takes no branch.
  ids = start.own.common[..] + rare_ids
  var next_rare = 16 + before % group_size
  spec (calls, offset) = (start.own.model.calls, from % segment_size)
  for k, digit in digits[from % line_size..][..out.size] {
    invariant next_rare == 16 + before % group_size + calls.rare_before(offset + k) - before
      and next_rare >= 16
    invariant every done in 0..k { alphabet.is_id_of(@ids[from + done], out[done], @reasons) }

    proof {
      segments.finds_id(start.own, offset + k)
      counting.counts_grow(calls.digits, u8(rare_digit), offset + k + 1, offset + out.size)
      prove digit == calls.digits[offset + k] and calls.ids[offset + k] == @ids[from + k]
    }

    out[k] = @reasons[ids[if digit == rare_digit { next_rare } else { Int(digit) }]]
    next_rare += Int(digit == rare_digit)
  }
}

// Returns the digits of the lines that `from..to` touches. They're in one segment.
inline fn Sequence.digits_of(self, from: Size, to: Size) -> List<u8> {
  spec all = @segments[from / segment_size].model.calls.digits
  spec first = from % segment_size / line_size * line_size

  require from < to <= min(next_edge(from), @calls)
  claim appears_at(all, result, first) and result.size >= from % line_size + to - from

  var digits = List<u8>()
  digits.reserve_exact(to - from + 2 * line_size)
  for line in @lines[from / line_size..to.ceil_div(line_size)] {
    digits.extend(line.digits(proof_only(all), proof_only(first + digits.size)))
  }

  digits
}

// A log that grows is kept in a few volumes, one after another. A volume's calls never change, so
// new calls go in a new one, along with the calls of any that it replaces. The newest volume is
// small and is replaced often, and the oldest seldom.

part across, proofs/across

import cpu/simd512
import ./alphabet { Reason }
import ./bytes_per
import ./counting
import ./footprint
import ./limits { Count }
import ./sequence { Sequence }
import ./share { Share, one_in }
import ./tiers { is_short, short_period }
import ./volumes { Tally, Volume, are_winners }

// More volumes would make adding cheaper, and a query that reaches across them dearer. `total`
// in across.stet, and its lemmas, have a term for each.
const most_volumes = 3

// `reasons` has every call's reason.
pub type Shelf {
  pub readonly calls: Count,
  pub readonly smallest_share: Share,
  pub readonly reasons: ProofOnly<List<Reason>>,
  pub readonly slots: List<Slot>,
} where 1 <= slots.size <= most_volumes
  claim @reasons.size == @calls and @slots[@slots.size - 1].to == @calls
  claim are_slots_for(@slots, @reasons, @smallest_share)
  claim @slots.size == 1 or every slot in @slots { slot.volume.has_census() }

// The log's calls `from..to` are the volume's first. It may have a few more, which late calls have
// since pushed into the next volume.
//
// The volume is replaced once `credit` more calls have been written to later ones. That starts at
// its own size, so replacing it costs no more than they did.
//
// `leaders` are the winners among all of the slot's calls, which is what a long period asks for.
pub type Slot {
  from: Count,
  to: Count,
  pub readonly volume: Volume,
  credit: Count,
  leaders: List<Tally>,
} where from <= to <= from + volume.calls
  claim are_winners(@leaders, @volume.reasons[..@to - @from], leading_share(@volume))

// Whether so many calls can take the place of those from a position on.
pub spec fn Shelf.can_replace(self, from: Int, calls: Int) -> Bool {
  0 <= from <= @calls
    and from + calls <= 1 << 48
    and (@slots.size < most_volumes or from <= @slots[most_volumes - 1].from)
}

pub fn Shelf.new(reasons: [Reason], smallest_share: Share) -> Shelf {
  claim result.reasons == reasons and result.smallest_share == smallest_share
  claim result.slots.size == 1

  Shelf {
    calls: reasons.size,
    smallest_share,
    reasons: proof_only(reasons),
    slots: [Slot.new(0, reasons, smallest_share)],
  }
}

// Chooses where a new volume should start, if so many calls are to be added, and the old ones stay
// as they are up to the position `settled`.
pub fn Shelf.rewrite_from(self, settled: Count, added: Count) -> Count {
  require settled <= @calls, @calls + added <= 1 << 48
  claim result <= settled and @can_replace(result, @calls - result + added)

  for number, slot in @slots {
    // A volume isn't kept if over a sixteenth of it would be of no more use.
    is_wasteful = 16 * (settled - slot.from) < 15 * slot.volume.calls
    is_due = slot.credit <= @calls - settled + added
    if is_wasteful or is_due or number == most_volumes - 1 { return min(slot.from, settled) }
  }

  settled
}

// Returns the reasons of the calls from `from` on, followed by room for so many more.
pub fn Shelf.unpack(self, from: Count, room: Count) -> List<Reason> {
  require from <= @calls
  claim result.size == @calls - from + room and result[..@calls - from] == @reasons[from..]

  var reasons = List<Reason>.filled(@calls - from + room, 0)
  for slot in @slots {
    start = max(from, slot.from)
    if start < slot.to {
      slot.volume.unpack(start - slot.from, edit reasons[start - from..slot.to - from])
    }
  }

  reasons
}

// Keeps the calls before `from`, and puts these in a new volume after them.
pub fn Shelf.replace_from(edit self, from: Count, reasons: [Reason]) {
  proved require @can_replace(from, reasons.size)
  claim @reasons == (old @reasons)[..from] + reasons and @smallest_share == old @smallest_share

  @slots.truncate(@slots.partition_point(slot => slot.from < from))
  @slots.push(Slot.new(from, reasons, @smallest_share))
  if @slots.size > 1 {
    for edit slot in @slots[..@slots.size - 1] { slot.make_way(from, reasons.size) }
    for edit slot in @slots { slot.volume.take_census() }
  }

  @calls = from + reasons.size
  @reasons = proof_only(@reasons[..from] + reasons)
}

// Returns the reasons that are strictly above a share of the calls `from..to`, in no set order.
pub inline fn Shelf.winners(self, asked: Share, from: Size, to: Size) -> List<Tally> {
  require from <= to <= @calls
  proved require asked.is_at_least(@smallest_share) or to - from <= short_period
  claim are_winners(result, @reasons[from..to], asked)
  claim @slots.size > 1 or is_short(to - from, asked) or Sequence.search never called
  claim before Sequence.search(_, first, last, _) { is_short(last - first, asked) }
  claim Sequence.search.calls.size <= @slots.size

  slot = @slot_at(from)
  if to > slot.to { return @winners_across(asked, from, to) }

  slot.volume.winners(asked, from - slot.from, to - slot.from)
}

// Starts to fetch the memory for a query of about the calls `from..to`, in the volume where they
// start. Later volumes are smaller, and likelier to be cached.
pub inline fn Shelf.prefetch(self, from: Size, to: Size) {
  slot = @slot_at(from)
  slot.volume.prefetch(from - slot.from, max(min(to, slot.to), from) - slot.from)
}

pub fn Shelf.size_in_bytes(self) -> Int {
  footprint.of_pushed_list(@slots.size, bytes_per.slot)
    + @slots.sum(slot => slot.volume.size_in_bytes())
    + @slots.sum(slot => footprint.of_list(slot.leaders.size, bytes_per.tally))
}

// Returns the last slot that starts no later than a position.
inline fn Shelf.slot_at(self, position: Size) -> read Slot {
  claim result.from <= position and @slots.has(result)

  var number = @slots.size - 1
  while @slots[number].from > position { number -= 1 }
  @slots[number]
}

fn Slot.new(from: Count, reasons: [Reason], smallest_share: Share) -> Slot {
  require from + reasons.size <= 1 << 48
  claim result.from == from and result.to == from + reasons.size
  claim result.volume.reasons == reasons and result.volume.smallest_share == smallest_share

  volume = Volume.new(reasons, smallest_share)
  leaders = leaders_of(volume, reasons.size)
  Slot { from, to: from + reasons.size, volume, credit: reasons.size, leaders }
}

// Gives up the calls from `from` on, for a new volume of so many calls.
fn Slot.make_way(edit self, from: Count, written: Count) {
  require @from <= from
  claim @from == old @from and @to == min(old @to, from) and identical(@volume, old @volume)

  @credit = max(@credit - written, 0)
  if from < @to {
    @to = from
    @leaders = leaders_of(@volume, from - @from)
  }
}

inline fn Slot.size(self) -> Count { @to - @from }

simd fn leaders_of(volume: Volume, calls: Count) -> List<Tally> {
  require calls <= volume.calls
  claim are_winners(result, volume.reasons[..calls], leading_share(volume))

  volume.winners(leading_share(volume), 0, calls)
}

// A query reads all of a slot's leaders, so at a tinier share there could be too many.
inline fn leading_share(volume: Volume) -> Share {
  claim result.is_at_least(volume.smallest_share)

  if volume.smallest_share.is_smaller_than(one_in(256)) {
    one_in(256)
  } else {
    volume.smallest_share
  }
}

// Whether these slots have the first of a log's calls, with no gap between them.
spec fn are_slots_for(slots: [Slot], reasons: [Reason], smallest_share: Share) -> Bool {
  every number, slot in slots {
    slot.from == (if number == 0 { 0 } else { slots[number - 1].to })
      and slot.to <= reasons.size
      and slot.volume.smallest_share == smallest_share
      and slot.volume.reasons[..slot.to - slot.from] == reasons[slot.from..slot.to]
  }
}

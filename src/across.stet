// Answers for a range that has calls in several volumes.
//
// A reason that's above a share of all the calls is above that share of those in at least one
// volume. So each volume names its own winners, and those are counted in the others.

part of shelf

// A number of calls for each volume.
type Counts = [Count; most_volumes]

simd fn Shelf.winners_across(self, asked: Share, from: Size, to: Size) -> List<Tally> {
  require from <= to <= @calls
  proved require asked.is_at_least(@smallest_share) or to - from <= short_period
  proved require @slots.size > 1
  claim are_winners(result, @reasons[from..to], asked)
  claim before Sequence.search(_, first, last, _) { is_short(last - first, asked) }
  claim Sequence.search.calls.size <= @slots.size

  simd512.enable()

  // Each winner has its count in the volumes where it's above the limit, and 0 in the others.
  var limits: Counts = [0; most_volumes], winners = Map<Reason, Counts>()
  for number, slot in @slots {
    invariant Sequence.search.calls.size <= number
    invariant every k in 0..number { limits[k] == @limit_in(k, asked, from, to) }
    invariant every reason: Reason {
      every k in 0..most_volumes {
        wins_of(winners, reason, k)
          == if k < number { @wins_in(k, reason, limits[k], from, to) } else { 0 }
      }
    }

    (start, end) = (slot.place_of(from), slot.place_of(to))
    limits[number] = asked.cutoff(end - start)
    note_wins(
      edit winners,
      number,
      slot.winners(asked, start, end),
      proof_only(slot.volume.reasons[start..end]),
      asked,
    )
  }

  cutoff = asked.cutoff(to - from)
  var tallies = List<Tally>()
  for reason, wins in winners {
    invariant every tally in tallies { tally.count == @reasons[from..to].count_of(tally.reason) }
    invariant every other: Reason {
      tallies.count(tally => tally.reason == other) == Int(
        winners.has(other) and not _rest.has(other) and @reasons[from..to].count_of(other) > cutoff
      )
    }

    count = @count_above(reason, wins, limits, from, to, cutoff)
    if count > cutoff { tallies.push(Tally { reason, count }) }
  }

  prove every reason: Reason {
    winners.has(reason) or @reasons[from..to].count_of(reason) <= cutoff
  } by {
    adds_up(self, reason, from, to)
    limits_add_up(self, asked, from, to)
  }

  prove every reason: Reason {
    (@reasons[from..to].count_of(reason) > cutoff)
      == asked.is_exceeded_by(@reasons[from..to].count_of(reason), to - from)
  }

  tallies
}

// Notes the counts of the winners among some calls in the volume with this number.
inline fn note_wins(
  edit winners: Map<Reason, Counts>,
  number: Size,
  tallies: [Tally],
  calls: ProofOnly<List<Reason>>,
  _asked: Share,
) {
  require number < most_volumes
  proved require are_winners(tallies, calls, _asked) and calls.size <= 1 << 48
  claim every reason: Reason {
    every k in 0..most_volumes {
      wins_of(winners, reason, k)
        == if k == number and calls.count_of(reason) > calls.size * _asked.part / _asked.whole {
          calls.count_of(reason)
        } else {
          wins_of(old winners, reason, k)
        }
    }
  }

  for done, tally in tallies {
    invariant every reason: Reason {
      every k in 0..most_volumes {
        wins_of(winners, reason, k)
          == if k == number and tallies[..done].count(one => one.reason == reason) > 0 {
            calls.count_of(reason)
          } else {
            wins_of(old winners, reason, k)
          }
      }
    }

    winners.get_or_insert(tally.reason, [0; most_volumes])[number] = Count(tally.count)
  }
}

// Returns how many of the calls `from..to` a reason has, or 0 if that isn't above the cutoff. It
// starts from the most that there could be, and settles one volume at a time.
inline fn Shelf.count_above(
  self,
  reason: Reason,
  wins: Counts,
  limits: Counts,
  from: Size,
  to: Size,
  cutoff: Size,
) -> Int {
  spec calls = @reasons[from..to].count_of(reason)

  proved require from <= to <= @calls and @slots.size > 1
  proved require every k in 0..@slots.size { wins[k] == @wins_in(k, reason, limits[k], from, to) }
  claim result == calls or (result == 0 and calls <= cutoff)

  proof adds_up(self, reason, from, to)
  var most = 0
  for number in 0..@slots.size {
    invariant most == total(k => if k < number { max(wins[k], limits[k]) } else { 0 })

    most += max(wins[number], limits[number])
  }

  for number, slot in @slots {
    invariant most == total(k => if k < number {
      @count_in(k, reason, from, to)
    } else if k < @slots.size {
      max(wins[k], limits[k])
    } else {
      0
    })

    if wins[number] > 0 or limits[number] == 0 { continue }

    most -= limits[number]
    most += slot.volume.count_above(reason, slot.place_of(from), slot.place_of(to), cutoff - most)
    if most <= cutoff { return 0 }
  }

  most
}

// Returns the reasons that are strictly above a share of the slot's own calls `from..to`.
inline fn Slot.winners(self, asked: Share, from: Size, to: Size) -> List<Tally> {
  require from <= to <= @size()
  proved require asked.is_at_least(@volume.smallest_share) or to - from <= short_period
  claim are_winners(result, @volume.reasons[from..to], asked)
  claim before Sequence.search(_, first, last, _) { is_short(last - first, asked) }
  claim Sequence.search.calls.size <= 1

  if from == to { return [] }
  if to - from < @size() or asked.is_smaller_than(leading_share(@volume)) {
    return @volume.winners(asked, from, to)
  }

  cutoff = asked.cutoff(to - from)
  @leaders.filter(tally => tally.count > cutoff)
}

// Returns how many of the slot's calls come before a position in the log.
inline fn Slot.place_of(self, position: Size) -> Count { max(min(position, @to) - @from, 0) }

// How many of the calls `from..to` a reason has in the slot with this number.
spec fn Shelf.count_in(self, number: Int, reason: Reason, from: Size, to: Size) -> Int {
  opaque

  require from <= to
  claim result >= 0

  slot = @slots.get(number) else return 0
  slot.volume.reasons[slot.place_of(from)..slot.place_of(to)].count_of(reason)
}

// The same, or 0 if that isn't above a limit.
spec fn Shelf.wins_in(self, number: Int, reason: Reason, limit: Int, from: Size, to: Size) -> Int {
  require from <= to

  if @count_in(number, reason, from, to) > limit { @count_in(number, reason, from, to) } else { 0 }
}

// The most calls that a reason can have there, without being above a share.
spec fn Shelf.limit_in(self, number: Int, share: Share, from: Size, to: Size) -> Int {
  @size_in(number, from, to) * share.part / share.whole
}

// How many of the calls `from..to` are there.
spec fn Shelf.size_in(self, number: Int, from: Size, to: Size) -> Int {
  if @slots.get(number) is some(slot) { slot.place_of(to) - slot.place_of(from) } else { 0 }
}

spec fn wins_of(winners: Map<Reason, Counts>, reason: Reason, number: Int) -> Int {
  require 0 <= number < most_volumes

  if winners.get(reason) is some(wins) { wins[number] } else { 0 }
}

// Adds up a number for each slot that a shelf can have, so it has `most_volumes` terms. They're
// written out so that the proofs need no induction.
spec fn total(of_slot: fn(Int) -> Int) -> Int { of_slot(0) + of_slot(1) + of_slot(2) }

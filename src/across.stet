// Answers for a range that has calls in several volumes.
//
// A reason that's above a share of all the calls is above that share of those in at least one
// volume. So each volume names its own winners, and those are counted in the others.

part of shelf

// A number of calls for each volume.
type Counts = [Count; most_volumes]

simd fn Shelf.winners_across(self, asked: Share, from: Size, to: Size) -> List<Tally> {
  require from <= to <= @calls
  proved require asked.is_at_least(@smallest_share) and @slots.size > 1
  claim are_winners(result, @reasons[from..to], asked)
  claim before Sequence.search(_, first, last, _) { is_short(last - first, asked) }

  simd512.enable()

  // Each winner has its count in the volumes where it's above the limit, and 0 in the others.
  var limits: Counts = [0; most_volumes], winners = Map<Reason, Counts>()
  for number, slot in @slots {
    (start, end) = (slot.place_of(from), slot.place_of(to))
    limits[number] = asked.cutoff(end - start)
    for tally in slot.winners(asked, start, end) {
      winners.get_or_insert(tally.reason, [0; most_volumes])[number] = Count(tally.count)
    }
  }

  cutoff = asked.cutoff(to - from)
  var tallies = List<Tally>()
  for reason, wins in winners {
    count = @count_above(reason, wins, limits, from, to, cutoff)
    if count > cutoff { tallies.push(Tally { reason, count }) }
  }

  tallies
}

// Returns how many of the calls `from..to` a reason has, or 0 if that isn't above the cutoff. It
// starts from the most that there could be, and settles one volume at a time.
inline fn Shelf.count_above(
  self,
  reason: Reason,
  wins: Counts,
  limits: Counts,
  from: Size,
  to: Size,
  cutoff: Size,
) -> Int {
  var most = 0
  for number in 0..@slots.size { most += max(wins[number], limits[number]) }

  for number, slot in @slots {
    if wins[number] > 0 or limits[number] == 0 { continue }

    most -= limits[number]
    most += slot.volume.count_above(reason, slot.place_of(from), slot.place_of(to), cutoff - most)
    if most <= cutoff { return 0 }
  }

  most
}

// Returns the reasons that are strictly above a share of the slot's own calls `from..to`.
inline fn Slot.winners(self, asked: Share, from: Size, to: Size) -> List<Tally> {
  require from <= to <= @size()
  proved require asked.is_at_least(@volume.smallest_share)
  claim are_winners(result, @volume.reasons[from..to], asked)
  claim before Sequence.search(_, first, last, _) { is_short(last - first, asked) }

  if from == to { return [] }
  if to - from < @size() or asked.is_smaller_than(leading_share(@volume)) {
    return @volume.winners(asked, from, to)
  }

  cutoff = asked.cutoff(to - from)
  @leaders.filter(tally => tally.count > cutoff)
}

// Returns how many of the slot's calls come before a position in the log.
inline fn Slot.place_of(self, position: Size) -> Count { max(min(position, @to) - @from, 0) }

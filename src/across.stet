// Answers for a range that has calls in several volumes.
//
// A reason that's above a share of all the calls is above that share of those in at least one
// volume. So each volume names its own winners, and those are counted in the others.

part of shelf

// A reason's count in each volume where it won, and 0 in the others.
type Wins = [Count; most_volumes]

simd fn Shelf.winners_across(self, asked: Share, from: Size, to: Size) -> List<Tally> {
  require from <= to <= @calls
  proved require asked.is_at_least(@smallest_share) and @slots.size > 1
  claim are_winners(result, @reasons[from..to], asked)
  claim before Sequence.search(_, first, last, _) { is_short(last - first, asked) }

  simd512.enable()
  cutoff = asked.cutoff(to - from)
  var tallies = List<Tally>()
  for reason, wins in @local_winners(asked, from, to) {
    if @at_most(reason, wins, asked, from, to) <= cutoff { continue }

    count = @count(reason, wins, from, to)
    if count > cutoff { tallies.push(Tally { reason, count }) }
  }

  tallies
}

inline fn Shelf.local_winners(self, asked: Share, from: Size, to: Size) -> Map<Reason, Wins> {
  var winners = Map<Reason, Wins>()
  for number, slot in @slots {
    for tally in slot.volume.winners(asked, slot.place_of(from), slot.place_of(to)) {
      winners.get_or_insert(tally.reason, [0; most_volumes])[number] = Count(tally.count)
    }
  }

  winners
}

// Returns at least what `count` does, without reading any calls.
inline fn Shelf.at_most(
  self,
  reason: Reason,
  wins: Wins,
  asked: Share,
  from: Size,
  to: Size,
) -> Int {
  var most = 0
  for number, slot in @slots {
    (start, end) = (slot.place_of(from), slot.place_of(to))
    most += if wins[number] > 0 {
      wins[number]
    } else {
      min(asked.cutoff(end - start), slot.volume.at_most(reason, start, end))
    }
  }

  most
}

inline fn Shelf.count(self, reason: Reason, wins: Wins, from: Size, to: Size) -> Int {
  var count = 0
  for number, slot in @slots {
    count += if wins[number] > 0 {
      wins[number]
    } else {
      slot.volume.count(reason, slot.place_of(from), slot.place_of(to))
    }
  }

  count
}

// Returns how many of the slot's calls come before a position in the log.
inline fn Slot.place_of(self, position: Size) -> Count { max(min(position, @to) - @from, 0) }

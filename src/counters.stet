// Things that a run of calls can be counted into. The quicker ones let several ids share a count.

import ./alphabet { Id }
import ./limits { Rank, ReasonCount }

pub trait Counter {
  // Only ids below this may be added.
  spec limit(self) -> Int

  // How many more calls are sure not to overflow a count.
  spec room(self) -> Int

  spec count_for(self, id: Id) -> Int

  // Whether an id's count has all of its calls.
  spec has_all_of(self, id: Id) -> Bool

  // Whether an id's count has no other id's calls.
  spec has_only(self, id: Id) -> Bool

  add(edit self, id: Id, calls: Rank)
    proved require id < @limit() and calls <= @room()
    claim @limit() == (old self).limit() and @room() >= (old self).room() - calls
    claim every other: Id {
      has_gained(self, old self, other, if other == id { calls } else { 0 })
    }
}

// Whether a counter has been given so many more calls for an id.
pub spec fn has_gained<C: Counter>(now: C, before: C, id: Id, calls: Int) -> Bool {
  gain = now.count_for(id) - before.count_for(id)
  now.has_all_of(id) == before.has_all_of(id)
    and now.has_only(id) == before.has_only(id)
    and (gain >= calls or not now.has_all_of(id))
    and (gain <= calls or not now.has_only(id))
}

// Whether a counter has been given these calls.
pub spec fn has_counted<C: Counter>(now: C, before: C, calls: [Id]) -> Bool {
  now.limit() == before.limit()
    and now.room() >= before.room() - calls.size
    and every id: Id { has_gained(now, before, id, calls.count_of(id)) }
}

pub inline fn add_each<C: Counter>(edit counter: C, calls: [Id]) {
  proved require calls.size <= counter.room() and every id in calls { id < counter.limit() }
  claim has_counted(counter, old counter, calls)

  for done, id in calls {
    invariant has_counted(counter, old counter, calls[..done])

    counter.add(id, 1)
  }
}

// Has a count for each id.
pub data EachId { counts: List<Size> }

pub EachId is Counter {
  spec fn limit(self) -> Int { @counts.size }
  spec fn room(self) -> Int { (1 << 56) - @counts.sum() }
  spec fn count_for(self, id: Id) -> Int { @counts.get(id) else 0 }
  spec fn has_all_of(self, _id: Id) -> Bool { true }
  spec fn has_only(self, _id: Id) -> Bool { true }

  inline fn add(edit self, id: Id, calls: Rank) { @counts[id] += calls }
}

// Has a count for each id below `apart`. The rest share 64 more.
pub data LowIds { counts: List<Size>, apart: Id } where counts.size == apart + 64

pub LowIds is Counter {
  spec fn room(self) -> Int { (1 << 56) - @counts.sum() }
  spec fn limit(self) -> Int { 1 << 32 }

  spec fn count_for(self, id: Id) -> Int {
    if id < @apart { @counts[id] } else { 0 }
  }

  spec fn has_all_of(self, id: Id) -> Bool { id < @apart }
  spec fn has_only(self, _id: Id) -> Bool { true }

  inline fn add(edit self, id: Id, calls: Rank) {
    @counts[min(Int(id), Int(@apart) + id % 64)] += calls
  }
}

// Counts ids by their low bits, which keeps them apart if there are enough bins.
pub data Bins { counts: List<u32>, mask: Id, reason_count: Size }
  where counts.size == mask + 1 and mask & (mask +% 1) == 0

// Returns at least so many bins, in whole runs of 64.
pub inline fn Bins.new(wanted: ReasonCount, reason_count: Size) -> Bins {
  claim result.reason_count == reason_count and result.counts.size % 64 == 0
  claim every count in result.counts { count == 0 }
  claim result.room() == u32.max_value()

  mask = Id((1 << max(wanted - 1, 63).bit_width()) - 1)
  Bins { counts: List.filled(Int(mask) + 1, 0), mask, reason_count }
}

pub Bins is Counter {
  spec fn room(self) -> Int { u32.max_value() - @counts.sum() }
  spec fn limit(self) -> Int { @reason_count }
  spec fn count_for(self, id: Id) -> Int { @counts[id & @mask] }
  spec fn has_all_of(self, _id: Id) -> Bool { true }
  spec fn has_only(self, id: Id) -> Bool { @reason_count <= @counts.size and id <= @mask }

  inline fn add(edit self, id: Id, calls: Rank) { @counts[id & @mask] += u32(calls) }
}

// Counts only the ids whose bins have more than `cutoff` calls, or all of them if there are no
// bins.
pub data Sieve { counts: Map<Id, Size>, bins: Bins?, cutoff: Size }

pub inline fn Sieve.lets_through(self, id: Id) -> Bool {
  if @bins is some(bins) { bins.counts[id & bins.mask] > @cutoff } else { true }
}

pub Sieve is Counter {
  spec fn room(self) -> Int { (1 << 56) - @counts.entry_list().sum(entry => entry.value) }
  spec fn limit(self) -> Int { 1 << 32 }
  spec fn count_for(self, id: Id) -> Int { @counts.get(id) else 0 }
  spec fn has_all_of(self, id: Id) -> Bool { @lets_through(id) }
  spec fn has_only(self, _id: Id) -> Bool { true }

  inline fn add(edit self, id: Id, calls: Rank) {
    if @lets_through(id) { @counts.get_or_insert(id, 0) += calls }
  }
}

pub proof fn counts_add_up<C: Counter>(
  first: C,
  second: C,
  third: C,
  calls: [Id],
  from: Int,
  middle: Int,
  to: Int,
) {
  require 0 <= from <= middle <= to <= calls.size
  require has_counted(second, first, calls[from..middle]),
    has_counted(third, second, calls[middle..to])
  claim has_counted(third, first, calls[from..to])
}

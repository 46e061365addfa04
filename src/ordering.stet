// Sorts an answer's reasons, with the most common first.

part of dominant

// The reasons come nearly in order, and are usually few, which suits an insertion sort.
inline fn put_in_order(edit reasons: [Tally]) {
  claim is_permutation(reasons, old reasons) and are_in_order(reasons)

  if reasons.size > 32 { return reasons.sort_with(comes_before) }

  for next in 0..reasons.size {
    // Those before `next` are sorted.
    invariant is_permutation(reasons, old reasons) and are_in_order(reasons[..next])

    var place = next
    while place > 0 and comes_before(reasons[place], reasons[place - 1]) {
      invariant 0 <= place <= next and is_permutation(reasons, old reasons)
      invariant every later in 0..=next {
        every earlier in 0..later {
          later == place or not comes_before(reasons[later], reasons[earlier])
        }
      }

      reasons.swap(place - 1, place)
      place -= 1
    }
  }
}

inline fn comes_before(a: Tally, b: Tally) -> Bool {
  (a.count > b.count) | ((a.count == b.count) & (a.reason < b.reason))
}

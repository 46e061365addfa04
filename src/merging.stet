// Sorts a batch in among the calls that a log has.

part proofs/merging

import ./alphabet { Reason }
import ./ticks { in_order }

// What's in order of time if two lists of items, each in order, are put together. Among items with
// one time, the batch's come last.
pub spec fn merged<T: Exact>(
  times: [Moment],
  items: [T],
  batch_times: [Moment],
  batch_items: [T],
) -> [T] {
  require times.size == items.size, batch_times.size == batch_items.size
  claim result.size == items.size + batch_items.size
  decreases times.size + batch_times.size

  if batch_times.is_empty() { return items }

  (last, batch_last) = (times.size - 1, batch_times.size - 1)
  if last >= 0 and times[last] > batch_times[batch_last] {
    merged(times[..last], items[..last], batch_times, batch_items) + [items[last]]
  } else {
    merged(times, items, batch_times[..batch_last], batch_items[..batch_last])
      + [batch_items[batch_last]]
  }
}

// The lists have the old calls, and then just enough room for the batch. It works from the end, so
// only the calls that are later than the batch's first are moved.
pub fn merge(
  edit times: [Moment],
  edit reasons: [Reason],
  batch_times: [Moment],
  batch_reasons: [Reason],
) {
  spec old_times = (old times)[..times.size - batch_times.size]
  spec old_reasons = (old reasons)[..times.size - batch_times.size]

  require times.size == reasons.size, batch_times.size == batch_reasons.size <= times.size
  claim times == merged(old_times, old_times, batch_times, batch_times)
  claim reasons == merged(old_times, old_reasons, batch_times, batch_reasons)

  var left = times.size - batch_times.size, batch_left = batch_times.size
  while batch_left > 0 {
    invariant times[..left] == old_times[..left] and reasons[..left] == old_reasons[..left]

    // What has been written is the end of the whole.
    invariant merged(old_times, old_times, batch_times, batch_times)
      == merged(
        old_times[..left],
        old_times[..left],
        batch_times[..batch_left],
        batch_times[..batch_left],
      ) + times[left + batch_left..]
    invariant merged(old_times, old_reasons, batch_times, batch_reasons)
      == merged(
        old_times[..left],
        old_reasons[..left],
        batch_times[..batch_left],
        batch_reasons[..batch_left],
      ) + reasons[left + batch_left..]

    decreases left + batch_left

    place = left + batch_left - 1
    if left > 0 and times[left - 1] > batch_times[batch_left - 1] {
      left -= 1
      (times[place], reasons[place]) = (times[left], reasons[left])
    } else {
      batch_left -= 1
      (times[place], reasons[place]) = (batch_times[batch_left], batch_reasons[batch_left])
    }
  }
}

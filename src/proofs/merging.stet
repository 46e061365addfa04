// The lemmas for merging.stet.

part of merging

// The calls that are no later than the batch's first stay where they are.
pub proof fn keeps_start<T: Exact>(
  times: [Moment],
  items: [T],
  batch_times: [Moment],
  batch_items: [T],
  from: Int,
) {
  require times.size == items.size, batch_times.size == batch_items.size, 0 <= from <= times.size
  require every k in 0..from {
    every time in batch_times { times[k] <= time }
  }

  claim merged(times, items, batch_times, batch_items)
    == items[..from] + merged(times[from..], items[from..], batch_times, batch_items)
  decreases times.size + batch_times.size

  (last, batch_last) = (times.size - 1, batch_times.size - 1)
  if batch_last >= 0 {
    if last >= 0 and times[last] > batch_times[batch_last] {
      keeps_start(times[..last], items[..last], batch_times, batch_items, from)
    } else {
      keeps_start(times, items, batch_times[..batch_last], batch_items[..batch_last], from)
    }
  }
}

pub proof fn keeps_order(times: [Moment], batch: [Moment]) {
  spec all = merged(times, times, batch, batch)

  require in_order(times, 0, times.size), in_order(batch, 0, batch.size)

  claim in_order(all, 0, all.size)
  claim all.is_empty() or all.last() == times.last() or all.last() == batch.last()

  decreases times.size + batch.size

  (last, batch_last) = (times.size - 1, batch.size - 1)
  if batch_last >= 0 {
    if last >= 0 and times[last] > batch[batch_last] {
      keeps_order(times[..last], batch)
    } else {
      keeps_order(times, batch[..batch_last])
    }
  }
}

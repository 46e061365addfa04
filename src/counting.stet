// The words in which the proofs count. Nothing here is compiled.

// How often an item is among the first `end`.
pub spec fn occurrences<T: Exact>(items: [T], item: T, end: Int) -> Int {
  opaque

  claim 0 <= result <= max(end, 0) and result <= items.size

  items[..max(min(end, items.size), 0)].count_of(item)
}

pub proof fn counts_next<T: Exact>(items: [T], item: T, at: Int) {
  require 0 <= at < items.size
  claim occurrences(items, item, at + 1)
    == occurrences(items, item, at) + Int(identical(items[at], item))
}

pub proof fn counts_slice<T: Exact>(items: [T], item: T, from: Int, to: Int) {
  require 0 <= from <= to <= items.size
  claim occurrences(items, item, to) - occurrences(items, item, from)
    == items[from..to].count_of(item)
}

pub proof fn counts_grow<T: Exact>(items: [T], item: T, from: Int, to: Int) {
  require from <= to
  claim 0 <= occurrences(items, item, to) - occurrences(items, item, from) <= to - from
}

pub proof fn counts_none<T: Exact>(items: [T], item: T, from: Int, to: Int) {
  require 0 <= from <= to, every k in from..min(to, items.size) { not identical(items[k], item) }
  claim occurrences(items, item, to) == occurrences(items, item, from)
  decreases to - from

  if from < to { counts_none(items, item, from, to - 1) }
}

// Two runs that have their items in the same places have as many of them.
pub proof fn counts_agree<T: Exact, U: Exact>(xs: [T], x: T, at: Int, ys: [U], y: U, size: Int) {
  require 0 <= at, 0 <= size, at + size <= xs.size, size <= ys.size
  require every k in 0..size { identical(xs[at + k], x) == identical(ys[k], y) }
  claim occurrences(xs, x, at + size) - occurrences(xs, x, at) == occurrences(ys, y, size)
  decreases size

  if size > 0 { counts_agree(xs, x, at, ys, y, size - 1) }
}

// A word that marks an item's places in `from..to` has a bit for each. Its first bit is for
// `start`.
pub proof fn counts_bits<T: Exact>(word: u64, items: [T], item: T, start: Int, from: Int, to: Int) {
  require 0 <= start <= from <= to <= start + 64, to <= items.size
  require every k in 0..64 {
    has_bit(word, k) == (from <= start + k < to and identical(items[start + k], item))
  }

  claim word.count_ones() == occurrences(items, item, to) - occurrences(items, item, from)

  prove every n in 0..=64 {
    count_ones(word, n)
      == occurrences(items, item, max(min(start + n, to), from)) - occurrences(items, item, from)
  } by {
    if n > 0 and from < start + n <= to { counts_next(items, item, start + n - 1) }
  }
}

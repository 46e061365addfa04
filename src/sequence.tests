import random
import ./samples { Mix }

fn expect_counts(log: [Reason], stored: Sequence, from: Size, to: Size, cutoff: Size) {
  wanted = samples.counts_of(log[from..to])
  var found = Map<Reason, Int>()
  for Found { id, count } in stored.search(from, to, cutoff) {
    expect not found.has(stored.reasons[id])
    found[stored.reasons[id]] = count
  }

  expect found == Map.of_pairs(
    wanted.map((reason, count) => (reason, count)).filter(((_, count)) => count > cutoff)
  )
  var ids = List<Id>()
  for id in 0..stored.reasons.size by 1 + stored.reasons.size / 40 { ids.push(Id(id)) }
  counts = ids.map(id => wanted.get(stored.reasons[id]) else 0)
  expect ids.map(id => stored.count(id, from, to)) == counts
  expect stored.count_each(ids, from, to) == counts

  var unpacked = List<Reason>.filled(to - from, 0)
  stored.unpack(from, edit unpacked)
  expect unpacked == log[from..to]
}

test "every range of a short log is counted and unpacked" (log: List<Reason>, cutoff: Digit) {
  stored = Sequence.new(log)
  for from in 0..=log.size {
    for to in from..=log.size { expect_counts(log, stored, from, to, cutoff / 4) }
  }
}

test "a log of more than one segment is counted and unpacked exactly" {
  log = samples.log_of(each(Mix.all), segment_size + each(0, 777), 1)
  stored = Sequence.new(log)
  expect_counts(log, stored, 0, log.size, 0)
  expect_counts(log, stored, segment_size - 300, min(segment_size + 300, log.size), 3)

  var rng = random.new(2)
  for _ in 0..10 {
    (from, to) = samples.range_in(log.size, edit rng)
    expect_counts(log, stored, from, to, rng.below((to - from) / 20 + 1))
  }
}

test "reasons that are first met late in the log are counted, before and after" {
  late = 5 * segment_size + 10
  log = List.filled_by(late + 900, i => Reason(if i < late { i % 40 } else { i - late }))
  stored = Sequence.new(log)
  expect stored.segments[0].high_bits < stored.segments[5].high_bits
  expect_counts(log, stored, late - 500, log.size, 0)
  expect_counts(log, stored, 0, 500, 0)
}

test "a rare reason's burst is found, even if it fills a line" {
  burst = each(3, 256, 257)
  log = List.filled_by(20_000, i => Reason(if 512 <= i < 512 + burst { 99 } else { i % 15 }))
  stored = Sequence.new(log)
  expect_counts(log, stored, 500, 800, each(burst - 1, burst))
}

test "a skewed log takes far less room than its codes would" {
  log = samples.log_of(:skewed, 1_000_000, 3)
  expect Sequence.new(log).size_in_bytes() < log.size
}

import random
import ./src/candidates
import ./src/samples { Mix, at_micros }

// ---- The plain versions ----

// These follow the rules' own words, and use nothing of the index's, not even a Share.
fn plain_above(calls: [u32], part: Int, whole: Int) -> Answer {
  plain_answer(calls, count => count * whole > part * calls.size)
}

fn plain_at_least(calls: [u32], number: Int) -> Answer {
  plain_answer(calls, count => count >= number)
}

fn plain_answer(calls: [u32], is_enough: fn(Int) -> Bool) -> Answer {
  tallies = samples.counts_of(calls).map((reason, count) => Tally { reason, count })
  named = tallies.filter(tally => is_enough(tally.count))
  Answer { calls: calls.size, reasons: named.sorted_by(tally => (-tally.count, tally.reason)) }
}

// ---- Helpers for several sections ----

type FewReasons = u32 where it < 6
type FewCalls = Int where 0 <= it <= 6
type Twelfths = Int where 0 <= it <= 12

fn at(seconds: Int) -> Moment { Moment.from_seconds(seconds) }

// Returns a time of day, such as 9:05 for 905.
fn clock(time: Int) -> Moment { at(3600 * (time / 100) + 60 * (time % 100)) }

const small_times = [900, 905, 920, 940, 1100]
const small_reasons: [u32; 5] = [7, 12, 7, 30, 12]

fn small_log() -> CallLog {
  CallLog.new(small_times.map(clock), small_reasons, Share.percent(1))
}

// Returns the number of calls, and each reason with its count.
fn summary(answer: Answer) -> (Int, List<(u32, Int)>) {
  (answer.calls, answer.reasons.map(tally => (tally.reason, tally.count)))
}

// This and the next take times of day, and return a summary.
fn ask_above(log: CallLog, percent: Int, start: Int, end: Int) -> (Int, List<(u32, Int)>) {
  summary(log.above(Share.percent(percent), clock(start), clock(end)))
}

fn ask_at_least(log: CallLog, number: Int, start: Int, end: Int) -> (Int, List<(u32, Int)>) {
  summary(log.at_least(number, clock(start), clock(end)))
}

// Returns an index that was built from the first half of some calls, and given the rest in batches.
fn grown_from_half(log: [u32], smallest_share: Share, batch_size: Size) -> Index {
  var index = Index.new(log[..log.size / 2], smallest_share)
  for batch in log[log.size / 2..].chunks(batch_size) { index.add(batch) }
  index
}

// Returns an index whose second and third volumes start at these positions.
fn in_three_volumes(log: [u32], smallest_share: Share, second: Size, third: Size) -> Index {
  var index = Index.new(log[..second], smallest_share)
  index.add(log[second..third])
  index.add(log[third..])
  expect index.shelf.slots.size == 3
  index
}

// ---- Asking an index by share ----

type SmallTileBits = Int where 0 <= it <= 3

// Returns an index with tiles so small that a short log has several levels.
fn with_small_tiles(log: [u32], smallest_share: Share, tile_bits: Int) -> Index {
  index = Index.new(log, smallest_share)
  Index { ..index, shelf: shelf.with_small_tiles(index.shelf, tile_bits) }
}

// A period has to have a list unless it's short, and any list for it has under 4 / share
// candidates.
fn expect_short_list(index: Index, asked: Share, from: Size, to: Size) {
  cutoff = asked.cutoff(to - from)
  lists = index.shelf.slots[0].volume.tiers.filter_map(
    tier => tier.block_for(from, to, cutoff).map(block => candidates.ids_above(tier, block, cutoff))
  )
  for list in lists { expect list.size * asked.part < 4 * asked.whole }

  is_tiny = 256 * asked.part < asked.whole
  may_search = to - from <= 8192 or (is_tiny and (to - from) * asked.part < 512 * asked.whole)
  expect may_search or not lists.is_empty()
}

test "the reasons above the share come with their counts, the most common first" {
  index = Index.new([9, 4, 7, 7, 4, 7, 9, 1, 7, 2], Share.percent(10))
  expect index.above(Share.percent(10), 0, 10) == Answer {
    calls: 10,
    reasons: [
      Tally { reason: 7, count: 4 },
      Tally { reason: 4, count: 2 },
      Tally { reason: 9, count: 2 },
    ],
  }

  expect index.above(Share.percent(50), 2, 6).reasons == [Tally { reason: 7, count: 3 }]
  expect index.above(Share.percent(40), 0, 10).reasons == []
  expect index.above(Share.percent(100), 2, 4).reasons == []
}

test "one call decides between being at the share and above it" {
  var log = List.filled_by(10_000, i => u32(if i % 100 < 29 { 5 } else { 100 + i % 50 }))
  at_the_share = Share.percent(29)
  expect Index.new(log, at_the_share).above(at_the_share, 0, 10_000).reasons == []
  log[9999] = 5
  expect Index.new(log, at_the_share).above(at_the_share, 0, 10_000).reasons
    == [Tally { reason: 5, count: 2901 }]
}

test "an empty log has an empty answer" {
  half = Share.percent(50)
  expect Index.new([], half).above(half, 0, 0) == Answer { calls: 0, reasons: [] }
}

test "every range of a short log agrees with the plain version" (
  calls: List<FewReasons>,
  a: Twelfths,
  b: Twelfths,
  tile_bits: SmallTileBits,
) {
  log = calls.map(reason => u32(reason))
  index = with_small_tiles(log, Share.fraction(min(a, b), 12), tile_bits)
  for part in [a, b] {
    for from in 0..=log.size {
      for to in from..=log.size {
        expect index.above(Share.fraction(part, 12), from, to)
          == plain_above(log[from..to], part, 12)
      }
    }
  }
}

// A lone burst is the hardest case for the lists, since its block has no more of that reason.
test "a burst that's barely above the limit is found wherever it is" {
  limit = Share.fraction(1, 4)
  burst = each(1..=9)
  for start in 0..=70 - burst {
    log = List.filled_by(70, i => u32(if start <= i < start + burst { 0 } else { 1 + i }))
    index = with_small_tiles(log, limit, 2)
    length = 4 * burst - 1
    for from in max(start + burst - length, 0)..=min(start, 70 - length) {
      expect index.above(limit, from, from + length).reasons.has(Tally { reason: 0, count: burst })
    }
  }
}

test "a rare reason with calls on both sides of a segment's edge is found at every share" {
  edge = 1 << 16
  (before, after) = each((1, 1), (1, 0), (0, 1), (2, 1), (1, 3))
  log = List.filled_by(
    2 * edge,
    i => u32(if edge - before <= i < edge + after { 99 } else { i % 15 }),
  )
  index = Index.new(log, Share.percent(0))
  for percent in 0..=5 {
    expect index.above(Share.percent(percent), edge - 50, edge + 50)
      == plain_above(log[edge - 50..edge + 50], percent, 100)
  }
}

test "a reason that's common on one side of a segment's edge has its calls on the other counted" {
  edge = 1 << 16
  (common_side, stray) = each((0, edge), (1, edge - 1))
  log = List.filled_by(2 * edge, i => {
    u32(if i == stray or (i / edge == common_side and i % 15 == 0) { 99 } else { i % 15 })
  })

  index = Index.new(log, Share.percent(0))
  for percent in 0..=8 {
    expect index.above(Share.percent(percent), edge - 50, edge + 50)
      == plain_above(log[edge - 50..edge + 50], percent, 100)
  }
}

test "long logs agree with the plain version, from fewer than 4 / share candidates" {
  log = samples.log_of(each(Mix.all), 20_000, 1)
  limit = each(0, 2, 10, 200)
  smallest = Share.fraction(limit, 1000)
  index = if each(false, true) {
    with_small_tiles(log, smallest, 10)
  } else {
    Index.new(log, smallest)
  }

  var rng = random.new(limit)
  for round in 0..100 {
    (from, to) = samples.range_in(log.size, edit rng)
    part = if round % 2 == 0 { limit } else { limit + rng.below(100) }
    asked = Share.fraction(part, 1000)
    expect index.above(asked, from, to) == plain_above(log[from..to], part, 1000)
    expect_short_list(index, asked, from, to)
  }
}

test "a long period has a list, even at a share that only a later tier supports" {
  set_time_limit(120s)
  log = samples.log_of(:distinct, 600_000, 1)
  index = Index.new(log, Share.fraction(1, 1000))
  expect index.shelf.slots[0].volume.tiers.size == 2
  (asked, from, to) = (Share.fraction(1, each(100, 257, 1000)), 7, 590_000)
  expect_short_list(index, asked, from, to)
  expect index.above(asked, from, to).reasons == []
}

test "periods over many segments agree with the plain version, at usual and tiny shares" {
  set_time_limit(120s)
  log = samples.log_of(each(Mix.surges, Mix.runs, Mix.distinct), 300_000, 1)
  limit = each(0, 10, 100)
  index = Index.new(log, Share.fraction(limit, 10_000))
  var rng = random.new(limit)
  for round in 0..12 {
    from = [0, 1 << 16, rng.below(150_000)][round % 3]
    to = [log.size, 3 << 16, from + rng.below(150_000), from + 9000][round % 4]
    part = limit + [0, 5, rng.below(300)][round / 4]
    expect index.above(Share.fraction(part, 10_000), from, to)
      == plain_above(log[from..to], part, 10_000)
    expect_short_list(index, Share.fraction(part, 10_000), from, to)
  }
}

// ---- Asking a log by share ----

test "a period has every call at its start, and none at its end" {
  any_share = Share.percent(0)
  log = CallLog.new([10, 20, 20, 30, 30].map(at), [1, 2, 2, 3, 3], any_share)
  expect log.above(any_share, at(20), at(30))
    == Answer { calls: 2, reasons: [Tally { reason: 2, count: 2 }] }
  expect log.above(any_share, at(20) + 1us, at(30) + 1us).reasons == [Tally { reason: 3, count: 2 }]
  expect log.above(any_share, at(-1000), at(1000)).calls == 5

  (start, end) = each((20, 20), (0, 10), (21, 29), (31, 99))
  expect log.above(any_share, at(start), at(end)) == Answer { calls: 0, reasons: [] }
}

test "many tied reasons are listed by their codes, after one that an added call put ahead" {
  var log = CallLog.new(
    List.filled(80, clock(900)),
    List.filled_by(80, call => u32(40 - call / 2)),
    Share.percent(1),
  )
  log.add([clock(900)], [33])
  leader: List<(u32, Int)> = [(33, 3)]
  tied = List.filled_by(40, k => (u32(1 + k), 2)).filter(tally => tally.0 != 33)
  expect ask_above(log, 1, 900, 1000) == (81, leader + tied)
}

test "a microsecond has all of its calls, even if they fill more than a segment" {
  one = Share.percent(1)
  log = CallLog.new(
    [clock(800)].list() + List.filled(70_000, clock(900)) + [clock(1000)],
    [u32(2)].list() + List.filled(70_000, u32(1)) + [3],
    one,
  )
  expect ask_above(log, 1, 800, 900) == (1, [(2, 1)])
  expect summary(log.above(one, clock(900), clock(900) + 1us)) == (70_000, [(1, 70_000)])
  expect summary(log.above(one, clock(900) + 1us, clock(1100))) == (1, [(3, 1)])
}

test "any period agrees with the plain version" (mix: Mix, seed: Int) {
  var rng = random.new(seed)
  reasons = samples.log_of(mix, rng.below(5000), seed)
  times = reasons.map(_ => at(rng.below(2000))).sorted()
  log = CallLog.new(times, reasons, Share.percent(2))
  for _ in 0..10 {
    start = Moment.from_ms(500 * rng.between(-200, 4200))
    end = start + 500ms * rng.below(1 << rng.below(14))
    var inside = List<u32>()
    for i, time in times {
      if start <= time < end { inside.push(reasons[i]) }
    }

    percent = 2 + rng.below(10)
    expect log.above(Share.percent(percent), start, end) == plain_above(inside, percent, 100)
  }
}

// ---- Asking by number ----

test "a reason with exactly the number is named, and one with a call fewer isn't" {
  log = List.filled_by(1_000_000, i => u32(if i % 20 == 0 { 5 } else { 1 }))
  index = Index.new(log, Share.percent(1))
  expect summary(index.at_least(50_000, 0, 1_000_000)) == (1_000_000, [(1, 950_000), (5, 50_000)])
  expect summary(index.at_least(50_001, 0, 1_000_000)) == (1_000_000, [(1, 950_000)])
  expect summary(index.at_least(50_000, 1, 1_000_000)) == (999_999, [(1, 950_000)])
  expect summary(index.at_least(Int.max_value(), 0, 1_000_000)) == (1_000_000, [])
  expect index.at_least(50_000, 0, 1_000_001) fails BadRange {
    from: 0,
    to: 1_000_001,
    calls: 1_000_000,
  }
}

test "a log names the reasons that have at least a number of a period's calls" {
  log = small_log()
  expect ask_at_least(log, 2, 900, 1200) == (5, [(7, 2), (12, 2)])
  expect ask_at_least(log, 2, 900, 1100) == (4, [(7, 2)])
  expect ask_at_least(log, 1, 900, 1000) == (4, [(7, 2), (12, 1), (30, 1)])
}

test "a period with fewer calls than the number, or with none, names no reason" {
  log = small_log()
  expect ask_at_least(log, 1, 1000, 1100) == (0, [])
  expect ask_at_least(log, each(6, 9_223_372_036_854_775_807), 900, 1200) == (5, [])
  expect ask_at_least(CallLog.new([], [], Share.percent(1)), 1, 900, 1200) == (0, [])
}

test "late calls count toward a number" {
  var log = small_log()
  log.add([910, 940, 1000].map(clock), [30, 30, 7])
  expect ask_at_least(log, 3, 900, 1200) == (8, [(7, 3), (30, 3)])
}

test "a log that grew for a month names each of last week's daily reasons" {
  set_time_limit(120s)
  var log = CallLog.new([], [], Share.percent(1))
  for day in 0..30 {
    log.add(
      List.filled_by(90_000, call => at(0) + 24h * day + 500ms * call),
      List.filled_by(90_000, call => u32([1, 2, 1000 + day][call % 3])),
    )
  }

  (start, end) = (at(0) + 23 * 24h, at(0) + 30 * 24h)
  steady: List<(u32, Int)> = [(1, 210_000), (2, 210_000)]
  daily = List.filled_by(7, k => (u32(1023 + k), 30_000))
  expect summary(log.at_least(30_000, start, end)) == (630_000, steady + daily)
  expect summary(log.at_least(30_001, start, end)) == (630_000, steady)
}

test "every range of a short index takes any number, whatever its limit and its batches" (
  calls: List<FewReasons>,
  batch_size: FewCalls,
  limit: Twelfths,
  extra: FewCalls,
) {
  log = calls.map(reason => u32(reason))
  index = grown_from_half(log, Share.fraction(limit, 12), 1 + batch_size)
  for from in 0..=log.size {
    for to in from..=log.size {
      expect index.at_least(1 + extra, from, to) == plain_at_least(log[from..to], 1 + extra)
    }
  }
}

test "long indexes agree with the plain version at a reason's own count, and one more" {
  set_time_limit(120s)
  log = samples.log_of(each(Mix.surges, Mix.runs, Mix.distinct), 100_000, 1)
  limit = each(0, 10, 100)
  index = in_three_volumes(log, Share.fraction(limit, 10_000), 70_000, 92_000)
  var rng = random.new(limit)
  for round in 0..24 {
    middle = [30_000, 70_000, 92_000][round % 3]
    reach = [100, 4096, 8000, 30_000][round % 4]
    (from, to) = (middle - 1 - rng.below(reach), min(middle + rng.below(reach), log.size))
    calls = log[from..to]
    reason = calls[rng.below(calls.size)]
    own_count = calls.count(call => call == reason)
    for number in [own_count, own_count + 1] {
      if calls.size > 8192 and number * 10_000 <= limit * calls.size {
        expect index.at_least(number, from, to) fails NumberTooSmall { .. }
      } else {
        expect index.at_least(number, from, to) == plain_at_least(calls, number)
      }
    }
  }
}

// ---- Refusals ----

// Returns the message of a refusal, or none if the question is answered.
fn refusal_for(log: CallLog, number: Int, start: Moment, end: Moment) -> Text? {
  _ = log.at_least(number, start, end) catch refusal { return "{refusal}" }
  none
}

test "a share below the limit is refused with the limit, even for an empty range" {
  limit = Share.fraction(5, 1000)
  asked = Share.fraction(1, 201)
  index = Index.new([1, 2, 3], limit)
  expect index.above(asked, 0, each(0, 3, 4)) fails ShareTooSmall { asked, limit }
  expect index.above(Share.fraction(1, 200), 0, 3) succeeds
  expect "{ShareTooSmall { asked, limit }}"
    == "a share of 1/201 is too small: the index was built for shares of 0.5% or more"
}

test "a range that's backward or outside the log is refused" {
  index = Index.new([1, 2, 3], Share.percent(1))
  (from, to) = each((-1, 2), (0, 4), (2, 1), (4, 4), (Int.min_value(), Int.max_value()))
  expect index.above(Share.percent(1), from, to) fails BadRange { from, to, calls: 3 }
  expect "{BadRange { from: 0, to: 4, calls: 3 }}"
    == "0..4 isn't a range within the index's 3 calls"
}

test "a log refuses a small share, and a backward period even if it has no calls" {
  limit = Share.percent(5)
  asked = Share.percent(4)
  log = CallLog.new([], [], limit)
  expect log.above(limit, at(0), at(1)) == Answer { calls: 0, reasons: [] }
  expect log.above(asked, at(0), at(1)) fails ShareTooSmall { asked, limit }
  expect log.above(limit, at(1), at(0)) fails BackwardPeriod { start: at(1), end: at(0) }
  expect "{BackwardPeriod { start: at(1), end: at(0) }}"
    == "the period ends at 1970-01-01T00:00:00.000Z, before it starts at 1970-01-01T00:00:01.000Z"
}

test "a number that isn't positive is refused, ahead of a bad range" {
  index = Index.new([1, 2, 3], Share.percent(1))
  number = each(0, -3, Int.min_value())
  (from, to) = each((-1, 2), (0, 4), (2, 1), (Int.min_value(), Int.max_value()))
  expect index.at_least(number, 0, each(0, 3)) fails NotPositive { number }
  expect index.at_least(number, from, to) fails NotPositive { number }
  expect index.at_least(1, from, to) fails BadRange { from, to, calls: 3 }
  expect "{NotPositive { number: -3 }}" == "the number of calls has to be 1 or more, and not -3"
}

test "a log refuses a number that isn't positive, ahead of a backward period" {
  log = small_log()
  number = each(0, -3)
  expect ask_at_least(log, number, 900, 1200) fails NotPositive { number }
  expect ask_at_least(log, number, 1200, 900) fails NotPositive { number }
  expect ask_at_least(log, 2, 1200, 900) fails BackwardPeriod {
    start: clock(1200),
    end: clock(900),
  }
}

test "only a long range refuses a number that isn't above the limit, and says what it allows" {
  limit = Share.percent(1)
  log = List.filled_by(10_000, i => u32(if i % 100 == 0 { 5 } else { 1 }))
  built_from = each(10_000, 6000)
  var index = Index.new(log[..built_from], limit)
  index.add(log[built_from..])

  expect summary(index.at_least(1, 0, 8192)) == (8192, [(1, 8110), (5, 82)])
  expect index.at_least(1, 0, 8193) fails NumberTooSmall {
    number: 1,
    smallest: 82,
    calls: 8193,
    limit,
  }

  expect summary(index.at_least(82, 0, 8193)) == (8193, [(1, 8111), (5, 82)])

  // Reason 5 has exactly 1% of all the calls, so a list needn't have it.
  expect index.at_least(100, 0, 10_000) fails NumberTooSmall {
    number: 100,
    smallest: 101,
    calls: 10_000,
    limit,
  }

  expect summary(index.at_least(101, 0, 10_000)) == (10_000, [(1, 9900)])
  expect summary(index.at_least(100, 0, 9999)) == (9999, [(1, 9899), (5, 100)])
  expect "{NumberTooSmall { number: 100, smallest: 101, calls: 10_000, limit }}"
    == "100 is too few of 10000 calls: the index only lists reasons that are above 1% of a period, "
      + "so ask for at least 101"
}

test "whether a number is too small goes by the period's calls, and not the log's" {
  limit = Share.percent(1)
  reasons = List.filled_by(30_000, i => u32(i % 100))
  log = CallLog.new(List.filled_by(reasons.size, at), reasons, limit)
  expect log.at_least(100, at(5000), at(14_999)) == plain_at_least(reasons[5000..14_999], 100)
  expect log.at_least(100, at(5000), at(15_000)) fails NumberTooSmall {
    number: 100,
    smallest: 101,
    calls: 10_000,
    limit,
  }
}

test "a number is refused just if it breaks the rule that the refusal's message gives" (seed: Int) {
  var rng = random.new(seed)
  (percent, calls) = (rng.between(1, 100), 100 * rng.between(82, 90) + rng.below(2))
  log = CallLog.new(List.filled(calls, at(0)), List.filled(calls, u32(7)), Share.percent(percent))
  message = refusal_for(log, 1, at(0), at(1)) else panic("one call is under 1% of so many")
  expect message.contains("above {percent}% ") and not message.contains("or more")

  for number in percent * calls / 100 - 1..=percent * calls / 100 + 1 {
    is_above = 100 * number > percent * calls
    expect (refusal_for(log, number, at(0), at(1)) is none) == is_above
  }
}

test "a limit that's no whole percentage is kept exactly, by share and by number" {
  third = Share.fraction(1, 3)
  index = Index.new(List.filled_by(9000, call => u32(call % 3)), third)
  expect summary(index.above(third, 0, 9000)) == (9000, [])
  expect summary(index.above(third, 0, 8998)) == (8998, [(0, 3000)])

  asked = Share.percent(33)
  expect index.above(asked, 0, 9000) fails ShareTooSmall { asked, limit: third }
  expect "{ShareTooSmall { asked, limit: third }}"
    == "a share of 33% is too small: the index was built for shares of 1/3 or more"
  expect index.at_least(3000, 0, 9000) fails NumberTooSmall {
    number: 3000,
    smallest: 3001,
    calls: 9000,
    limit: third,
  }
}

test "a small share is reported ahead of a bad period, and unequal lists ahead of their order" {
  var log = small_log()
  (asked, limit) = (Share.fraction(1, 200), Share.percent(1))
  expect log.above(asked, clock(1200), clock(900)) fails ShareTooSmall { asked, limit }
  expect log.add([1130, 1120].map(clock), [7, 7, 7]) fails UnequalLists { times: 2, reasons: 3 }
  expect log.all_calls() == (small_times.map(clock), small_reasons.list())
}

test "a log needs a time for each reason, in order" {
  limit = Share.percent(5)
  expect CallLog.new([at(1)], [7, 8], limit) fails UnequalLists { times: 1, reasons: 2 }
  expect CallLog.new([at(2), at(1)], [7, 8], limit) fails OutOfOrder { position: 1 }
  expect "{UnequalLists { times: 1, reasons: 2 }}"
    == "each call needs a time and a reason, but there are 1 and 2"
}

test "a refused batch changes nothing, and neither does an empty one" {
  var log = small_log()
  expect log.add([1110, 1130, 1120].map(clock), [99, 99, 99]) fails OutOfOrder { position: 2 }
  expect log.add([1110, 1130].map(clock), [99, 99, 99]) fails UnequalLists { times: 2, reasons: 3 }
  expect log.add([], [99]) fails UnequalLists { times: 0, reasons: 1 }
  log.add([], [])
  expect ask_above(log, 10, 900, 1200) == (5, [(7, 2), (12, 2), (30, 1)])
  expect log.size_in_bytes() == small_log().size_in_bytes()

  log.add([clock(1110)], [30])
  expect ask_above(log, 10, 900, 1200) == (6, [(7, 2), (12, 2), (30, 2)])
}

// ---- Growing ----

data Call { time: Moment, reason: u32 }

// The plain version keeps the calls as they arrived, and sorts them by time when it's asked.
fn expect_same_as_built(log: CallLog, arrived: [Call], edit rng: random.Rng) {
  calls = arrived.sorted_by(call => call.time)
  reasons = calls.map(call => call.reason)
  built = CallLog.new(calls.map(call => call.time), reasons, log.index.smallest_share)
  expect log.index.calls == calls.size
  expect log.all_calls() == (calls.map(call => call.time), reasons)
  for round in 0..6 {
    from = rng.below(calls.size + 1)
    to = if round % 2 == 0 { calls.size } else { rng.between(from, calls.size) }
    percent = 2 + rng.below(1 << rng.below(6))
    asked = Share.percent(percent)
    expect log.index.above(asked, from, to) == plain_above(reasons[from..to], percent, 100)

    [start, end] = [from, to].map(position => calls.get(position)?.time else at(1 << 30)) else never
    inside = calls.filter(call => start <= call.time < end).map(call => call.reason)
    expect log.above(asked, start, end) == plain_above(inside, percent, 100)
    expect log.above(asked, start, end) == built.above(asked, start, end)
    expect log.at_least(1 + round, start, end) == plain_at_least(inside, 1 + round)
  }
}

test "an index takes calls at its end, and keeps its positions and its limit" {
  limit = Share.percent(20)
  var index = Index.new([7, 7, 12, 30], limit)
  index.add([])
  index.add([99, 12])
  expect index.calls == 6 and index.smallest_share == limit
  expect index.above(limit, 0, 3) == plain_above([7, 7, 12], 20, 100)
  expect index.above(limit, 2, 6) == plain_above([12, 30, 99, 12], 20, 100)
  expect index.above(limit, 0, 7) fails BadRange { from: 0, to: 7, calls: 6 }
  expect index.above(Share.percent(19), 0, 6) fails ShareTooSmall {
    asked: Share.percent(19),
    limit,
  }
}

test "a reason that no list of the old calls has is found as soon as it's above the share" {
  one = Share.percent(1)
  var index = Index.new(List.filled_by(1_000_000, i => u32(if i % 1000 == 0 { 5 } else { 1 })), one)
  index.add(List.filled(9090, u32(5)))
  expect index.above(one, 0, 1_009_090).reasons == [Tally { reason: 1, count: 999_000 }]
  index.add([5])
  expect index.above(one, 0, 1_009_091).reasons
    == [Tally { reason: 1, count: 999_000 }, Tally { reason: 5, count: 10_091 }]
  expect index.above(one, 0, 1_009_092) fails BadRange { from: 0, to: 1_009_092, calls: 1_009_091 }
}

test "every range of an index agrees with the plain version, however its calls were split" (
  calls: List<FewReasons>,
  batch_size: FewCalls,
  part: Twelfths,
) {
  log = calls.map(reason => u32(reason))
  asked = Share.fraction(part, 12)
  index = grown_from_half(log, asked, 1 + batch_size)
  expect index.all_reasons() == log
  for from in 0..=log.size {
    for to in from..=log.size {
      expect index.above(asked, from, to) == plain_above(log[from..to], part, 12)
    }
  }
}

test "long ranges across three volumes agree with the plain version" {
  set_time_limit(120s)
  log = samples.log_of(each(Mix.surges, Mix.runs, Mix.distinct), 240_000, 1)
  limit = each(0, 10, 100)
  index = in_three_volumes(log, Share.fraction(limit, 10_000), 150_000, 220_000)
  var rng = random.new(limit)
  for round in 0..9 {
    from = [0, rng.below(150_000), rng.between(140_000, 219_000)][round % 3]
    to = [log.size, rng.between(220_000, log.size), rng.between(from, log.size)][round / 3]
    part = limit + [0, rng.below(300)][round % 2]
    expect index.above(Share.fraction(part, 10_000), from, to)
      == plain_above(log[from..to], part, 10_000)
  }
}

test "added calls count in the next answer, even one just like the last or with a new code" {
  var log = small_log()
  log.add([1100, 1110, 1130].map(clock), [12, 99, 12])
  expect ask_above(log, 25, 900, 1200) == (8, [(12, 4)])
  expect ask_above(log, 25, 1100, 1130) == (3, [(12, 2), (99, 1)])
}

test "late calls count at their own times, even before the log's first" {
  var log = small_log()
  log.add([910, 940, 1000].map(clock), [30, 30, 7])
  expect ask_above(log, 25, 900, 1000) == (6, [(30, 3), (7, 2)])
  log.add([clock(800)], [5])
  expect ask_above(log, 25, 800, 905) == (2, [(5, 1), (7, 1)])
}

test "a late call moves the later ones to later positions in the log's index" {
  var log = small_log()
  expect summary(log.index.at_least(2, 2, 5)) == (3, [])
  log.add([clock(910)], [30])
  expect summary(log.index.at_least(2, 2, 5)) == (3, [(30, 2)])
  expect log.index.all_reasons() == [7, 12, 30, 7, 30, 12]
}

test "a batch that repeats the log's own calls is counted again" {
  var log = small_log()
  log.add(small_times.map(clock), small_reasons)
  expect ask_above(log, 25, 900, 1200) == (10, [(7, 4), (12, 4)])
  expect log.all_calls().1 == [7, 7, 12, 12, 7, 7, 30, 30, 12, 12]
}

test "a log with no calls can grow, latest first, and keeps its limit" {
  (asked, limit) = (Share.percent(5), Share.percent(10))
  var log = CallLog.new([], [], limit)
  for i, time in reverse small_times { log.add([clock(time)], [small_reasons[i]]) }
  expect ask_above(log, 25, 900, 1000) == (4, [(7, 2)])
  expect log.above(asked, clock(900), clock(1000)) fails ShareTooSmall { asked, limit }
}

test "among calls with one time, those added later come later, even at the ends of time" {
  time = at_micros(each(-(1 << 59), 0, 1 << 59))
  any_share = Share.percent(0)
  var log = CallLog.new([time, time], [0, 1], any_share)
  for reason in 1..20 {
    log.add([time, time], [u32(2 * reason), u32(2 * reason + 1)])
  }

  for position in 0..40 {
    expect log.index.above(any_share, position, position + 1).reasons
      == [Tally { reason: u32(position), count: 1 }]
  }
}

test "after each batch, however late, a log agrees with one built at once" (mix: Mix, seed: Int) {
  var rng = random.new(seed), arrived = List<Call>(), now = 0
  var log = CallLog.new([], [], Share.percent(2))
  for batch in 0..12 {
    size = rng.below(if batch == 0 { 600 } else { 1 << rng.below(7) })
    reasons = samples.log_of(mix, size, rng.below(1000))
    lateness = 1 << rng.below(if rng.chance(0.2) { 10 } else { 3 })
    times = reasons.map(_ => at(now + rng.between(-lateness, size / 2))).sorted()
    now += size / 2

    log.add(times, reasons)
    for i, time in times { arrived.push(Call { time, reason: reasons[i] }) }
    expect_same_as_built(log, arrived, edit rng)
  }
}

// ---- Handing calls back, and building again ----

// Builds a log again, leaving out one call for each of a batch's. The README tells users to copy
// this.
fn without_batch(log: CallLog, bad_times: [Moment], bad_reasons: [Reason]) -> CallLog {
  var (times, reasons) = log.all_calls()
  var dropped = 0
  for call in 0..times.size {
    if bad_times.get(dropped) == times[call] and bad_reasons[dropped] == reasons[call] {
      dropped += 1
    } else {
      (times[call - dropped], reasons[call - dropped]) = (times[call], reasons[call])
    }
  }

  kept = times.size - dropped
  CallLog.new(times[..kept], reasons[..kept], log.index.smallest_share)
}

test "a log hands back the calls that it accepted, by time and then as they were added" {
  var log = small_log()
  log.add([910, 940, 1000].map(clock), [30, 5, 7])
  expect log.add([1130, 1120].map(clock), [99, 99]) fails OutOfOrder { position: 1 }

  (times, reasons) = log.all_calls()
  expect times == [900, 905, 910, 920, 940, 940, 1000, 1100].map(clock)
  expect reasons == [7, 12, 30, 7, 30, 5, 7, 12]
  expect CallLog.new([], [], Share.percent(1)).all_calls() == ([], [])
}

test "an index hands back its reasons in order" {
  var index = Index.new([7, 12, 7], Share.percent(1))
  index.add([30, 12])
  expect index.all_reasons() == [7, 12, 7, 30, 12]
  expect Index.new([], Share.percent(1)).all_reasons() == []
}

test "the earliest and the latest times are handed back exactly" {
  (earliest, latest) = (at_micros(-(1 << 59)), at_micros(1 << 59))
  expect Moment.checked_from_micros(earliest.micros() - 1) is none
  expect Moment.checked_from_micros(latest.micros() + 1) is none

  var log = CallLog.new([latest], [4_294_967_295], Share.percent(1))
  log.add([earliest, earliest + 1us], [0, 1])
  expect log.all_calls() == ([earliest, earliest + 1us, latest], [0, 1, 4_294_967_295])
}

test "a batch in the wrong century is dropped by building again, and the old log keeps it" {
  century = 36_525 * 24h
  var log = small_log()
  log.add(List.filled(3, clock(900) + century), [99, 99, 99])
  (share, start, end) = (Share.percent(25), clock(900), clock(900) + 2 * century)
  expect summary(log.above(share, start, end)) == (8, [(99, 3)])

  (times, reasons) = log.all_calls()
  mended = CallLog.new(times[..5], reasons[..5], Share.percent(1))
  expect summary(mended.above(share, start, end)) == (5, [(7, 2), (12, 2)])
  expect summary(log.above(share, start, end)) == (8, [(99, 3)])
}

test "dropping a batch that was sent twice leaves each time with the calls that it should have" (
  seed: Int,
) {
  var rng = random.new(seed)
  batches = List.filled_by(4, _ => {
    times = List.filled_by(rng.below(12), _ => at(rng.below(5))).sorted()
    (times, List.filled_by(times.size, _ => u32(rng.below(3))))
  })

  any_share = Share.percent(0)
  (repeated, repeated_after) = (batches[rng.below(2)], rng.between(1, 3))
  var right = CallLog.new([], [], any_share), wrong = CallLog.new([], [], any_share)
  for number, (times, reasons) in batches {
    right.add(times, reasons)
    wrong.add(times, reasons)
    if number == repeated_after { wrong.add(repeated.0, repeated.1) }
  }

  mended = without_batch(wrong, repeated.0, repeated.1)
  for second in 0..5 {
    expect mended.above(any_share, at(second), at(second + 1))
      == right.above(any_share, at(second), at(second + 1))
  }
}

test "a number that a late call made too small is answered by building again with a lower limit" {
  set_time_limit(120s)
  monday = at(1_704_067_200)
  var log = CallLog.new(
    List.filled_by(999_999, call => monday + 500ms * call),
    List.filled_by(999_999, call => u32(call % 3)),
    Share.percent(1),
  )
  log.add([monday + 1h], [5])
  expect log.at_least(10_000, monday, monday + 7 * 24h) fails NumberTooSmall {
    number: 10_000,
    smallest: 10_001,
    calls: 1_000_000,
    limit: Share.percent(1),
  }

  expect refusal_for(log, 10_000, monday, monday + 7 * 24h)
    == "10000 is too few of 1000000 calls: the index only lists reasons that are above 1% of a "
      + "period, so ask for at least 10001"

  (times, reasons) = log.all_calls()
  finer = CallLog.new(times, reasons, Share.fraction(1, 1000))
  expect summary(finer.at_least(10_000, monday, monday + 7 * 24h))
    == (1_000_000, [(0, 333_333), (1, 333_333), (2, 333_333)])
}

// ---- Size ----

test "a skewed log and its times take under two bytes for each call" {
  reasons = samples.log_of(:skewed, 100_000, 1)
  log = CallLog.new(List.filled_by(reasons.size, at), reasons, Share.percent(1))
  expect reasons.size / 2 < log.index.size_in_bytes() < log.size_in_bytes() < 2 * reasons.size
}

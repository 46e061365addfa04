import random
import ./bytes_per
import ./samples { at_micros }

fn Timeline.positions(self, start: Moment, end: Moment) -> (Size, Size) {
  (@calls_before(@guess(start)), @calls_before(@guess(end)))
}

fn expect_position(line: Timeline, times: [Moment], time: Moment) {
  before = times.count(call => call < time)
  before_epoch = times.count(call => call < Moment.epoch())
  expect line.positions(time, Moment.epoch()) == (before, before_epoch)
  expect line.positions(Moment.epoch(), time) == (before_epoch, before)
}

fn expect_unpacked(line: Timeline, times: [Moment]) {
  for (from, to) in [(0, times.size), (times.size / 7, times.size - times.size / 3)] {
    var unpacked = List.filled(to - from, Moment.epoch())
    line.unpack(from, edit unpacked)
    expect unpacked == times[from..to]
  }
}

test "any time finds its place among any others" (unsorted: List<Moment>, other: Moment) {
  times = unsorted.sorted()
  line = Timeline.new(times)
  expect_unpacked(line, times)
  for time in times + [other] { expect_position(line, times, time) }
}

test "times on and between the ticks find their places, in logs of many pages" {
  tick = each(1, 1000, 1_000_000)
  chance_of_gap = each(0.0, 0.003, 0.7)
  var rng = random.new(1), micros = -12_345
  times = List.filled_by(each(1, 127, 128, 129, 256, 700), _ => {
    if rng.chance(chance_of_gap) { micros += tick * rng.below(1 << rng.below(12)) }
    at_micros(micros)
  })

  line = Timeline.new(times)
  expect_unpacked(line, times)
  for time in times {
    for nudge in -1..=1 {
      expect_position(line, times, at_micros(time.micros() + nudge))
    }
  }
}

test "the calls at one time may fill any number of pages or chapters" {
  // One time's calls end just before, at or after the edge of a page, or of a run of pages.
  run = each(32 * page_size, chapter_size)
  calls_per_second = each(1, page_size - 1, page_size, run - 1, run, run + 1, 2 * run + 808)
  times = List.filled_by(3 * run + each(0, 1), i => Moment.from_seconds(i / calls_per_second))
  line = Timeline.new(times)
  expect_unpacked(line, times)
  for second in 0..=times.size / calls_per_second {
    time = Moment.from_seconds(second)
    next = min((second + 1) * calls_per_second, times.size)
    expect line.positions(time, time + 1us) == (second * calls_per_second, next)
  }
}

test "the earliest and latest times that there are fit in one page" {
  times = [-(1 << 59), each(-(1 << 59) + 1, 0), 1 << 59].map(micros => at_micros(micros))
  for time in times { expect_position(Timeline.new(times), times, time) }
  expect_unpacked(Timeline.new(times), times)
}

test "a time that goes backward is refused, even at the start of a page" {
  position = each(1, 128, 299)
  var times = List.filled_by(300, i => Moment.from_seconds(i))
  times[position] = Moment.from_seconds(position - 2)
  expect Timeline.new(times) fails OutOfOrder { position }
  expect "{OutOfOrder { position: 4 }}"
    == "the call at position 4 is earlier than the one before it"
}

test "a call every second or so takes under three quarters of a byte" {
  times = List.filled_by(1_000_000, i => Moment.from_seconds(i * 3 / 2))
  expect Timeline.new(times).size_in_bytes() < 722_000
}

test "a page may have all of its calls in one bucket, and a chapter its own tick" {
  chapter = pages_per_chapter * page_size
  var micros = 0
  times = List.filled_by(2 * chapter + 300, i => {
    micros += if i % 1000 == 0 {
      60_000_000_000
    } else if i < chapter {
      1000 * (i % 3)
    } else {
      i % 7
    }

    at_micros(micros)
  })

  line = Timeline.new(times)
  expect_unpacked(line, times)
  for i in 0..times.size by 3 {
    time = times[i]
    expect line.positions(time, time + 1us)
      == (times.partition_point(call => call < time), times.partition_point(call => call <= time))
  }
}

test "the first time that goes backward is the one reported, even between chapters" {
  chapter = pages_per_chapter * page_size
  position = each(chapter - 1, chapter, chapter + 1)
  var times = List.filled_by(2 * chapter + 9, i => Moment.from_seconds(i))
  times[position] = Moment.epoch()
  times[2 * chapter + 5] = Moment.epoch()
  expect Timeline.new(times) fails OutOfOrder { position }
}

test "times find their places whatever the widths of their leads and tails" {
  usual_gap = each(1, 5, 40, 130, 300, 5000, 1 << 20, 1 << 40)
  var rng = random.new(usual_gap), micros = -5
  times = List.filled_by(3000, i => {
    micros += rng.below(2 * usual_gap * [1, 1, 16][i / 1000])
    at_micros(micros)
  })

  line = Timeline.new(times)
  expect_unpacked(line, times)
  for time in times {
    expect line.positions(time, time + 1us)
      == (times.partition_point(call => call < time), times.partition_point(call => call <= time))
  }
}

// No answer depends on a guess, so only this would notice marks that are wrong.
test "a guess is within its margin if the calls come steadily, at any pace" {
  var rng = random.new(1), micros = 0
  pace = each(3, 1000, 1 << 30)
  times = List.filled_by(2 * chapter_size + 300, _ => {
    micros += pace + rng.below(2)
    at_micros(micros)
  })

  line = Timeline.new(times)
  for position in 0..times.size - 2048 by 97 {
    guess = line.guess(times[position])
    expect (guess.position - position).abs() <= guess.margin
  }
}

test "the estimate has the size of a chapter, apart from its field for proofs" {
  expect bytes_per.chapter == bytes_per.measured<Chapter>() - 8
}

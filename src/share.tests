test "a share is from 0 to 100%" {
  expect Share.percent(0) succeeds
  expect Share.percent(100) succeeds
  expect Share.percent(101) fails NotAShare { part: 101, whole: 100 }
  expect Share.percent(-1) fails NotAShare { part: -1, whole: 100 }
  expect Share.fraction(0, 0) fails NotAShare { part: 0, whole: 0 }
  expect Share.fraction(-1, -2) fails NotAShare { part: -1, whole: -2 }
  expect "{NotAShare { part: 3, whole: 2 }}" == "3/2 isn't a share from 0 to 100%"
}

test "two ways to write one share are equal" {
  expect Share.percent(50) == Share.fraction(1, 2)
  expect Share.percent(0) == Share.fraction(0, 7)
}

test "a count that's exactly at the share isn't above it" {
  expect Share.percent(29).cutoff(100) == 29
  expect Share.fraction(1, 3).cutoff(299) == 99
  expect Share.fraction(1, 3).cutoff(300) == 100
}

test "a number of calls becomes a share that just the counts from it up are above" {
  limit = Share.percent(each(0, 1, 33, 100))
  for calls in 0..=120 {
    for number in 1..=calls + 2 {
      asked = for_number(number, calls, limit)
      expect asked.cutoff(calls) == min(number - 1, calls)
      expect asked.is_smaller_than(limit) == (number * limit.whole <= limit.part * calls)
    }
  }
}

test "shares that no float could tell apart are compared exactly" {
  most = Int.max_value()
  smaller = Share.fraction(most - 2, most - 1)
  larger = Share.fraction(most - 1, most)
  expect smaller.is_smaller_than(larger) and not larger.is_smaller_than(smaller)
  expect not larger.is_smaller_than(larger)
  expect larger.cutoff(100_000_000) == 99_999_999
}

fn shown(part: Int, whole: Int) -> Text { "{Share.fraction(part, whole)}" }

test shown {
  0, 5         => "0%"
  1, 10        => "10%"
  1, 1         => "100%"
  25, 1000     => "2.5%"
  1, 2000      => "0.05%"
  1, 1_000_000 => "0.0001%"
  1, 2_000_000 => "1/2000000"
  2, 6         => "1/3"
}

test "each percentage is the same as its fraction" {
  for percent in 0..=100 {
    expect Share.percent(percent) == Share.fraction(percent, 100)
  }
}

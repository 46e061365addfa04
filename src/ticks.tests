import ./samples { at_micros }

test "the tick divides every gap, and no longer one does" (unsorted: List<Moment>) {
  times = unsorted.sorted()
  tick = Tick.of(times, 0, times.size)
  var divisor = 0
  for time in times {
    divisor = divisor.gcd(time.micros() - times[0].micros())
    expect tick.between(times[0], time) * tick.micros == time.micros() - times[0].micros()
    expect tick.low_bits_between(times[0], time) == u32.wrap(tick.between(times[0], time))
  }

  expect tick.micros == max(divisor, 1)
}

test "one time that's off the tick shortens it, wherever it is" {
  position = each(0, 1, run_size, run_size + 1, 100, 199)
  nudge = each(1, 8, 125, 500)
  var times = List.filled_by(200, i => at_micros(3000 * i - 77))
  times[position] = at_micros(times[position].micros() + nudge)
  expect Tick.of(times, 0, 200).micros == nudge
}

test "a time that goes back by whole ticks is refused, if it's in the range" {
  position = each(6, run_size + 5, run_size + 6, 199)
  var times = List.filled_by(200, i => at_micros(1024 * i))
  times[position] = times[position - 2]
  expect Tick.of(times, 5, 200) fails OutOfOrder { position }
  expect Tick.of(times, position, 200) succeeds
  expect Tick.of(times, 0, position).micros == 1024
}

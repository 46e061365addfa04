import ./bytes_per

type Second = Int where 0 <= it < 9

test "times find their places and are unpacked, whatever has been replaced" (
  edits: List<(Size, Second, List<Second>)>,
) {
  var times = List<Moment>(), calendar = Calendar.new([])
  for (place, first, rest) in edits {
    times.truncate(place % (times.size + 1))
    from = times.size
    since = times.last() else Moment.epoch()
    times.extend((rest + [first]).sorted().map(second => since + 1s * (second / 3)))
    calendar.replace_from(from, times[from..])

    expect calendar.unpack(from / 2, 1) == times[from / 2..] + [Moment.epoch()]
    for time in times + [since + 1h] {
      expect calendar.calls_before(calendar.guess(time)) == times.count(call => call < time)
    }
  }
}

test "the estimate has the size of an era" { expect bytes_per.era == bytes_per.measured<Era>() }

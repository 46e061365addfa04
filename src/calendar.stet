// The times of a log that grows, in a timeline for each of its volumes.

import ./bytes_per
import ./footprint
import ./limits { Count }
import ./ticks { OutOfOrder, in_order }
import ./timeline { Timeline, is_position }

// `times` has every call's time.
pub type Calendar {
  pub readonly calls: Count,
  pub readonly times: ProofOnly<List<Moment>>,
  eras: List<Era>,
} where eras.size >= 1
  claim @times.size == @calls and in_order(@times, 0, @calls)
  claim are_eras_for(@eras, @times) and @eras[@eras.size - 1].to == @calls

// The log's calls `from..to` are the timeline's first. It may have a few more, which late calls
// have since pushed into the next era.
type Era { from: Count, to: Count, line: Timeline } where from <= to <= from + line.calls

// About `position` calls are earlier than a time.
pub type Guess { pub readonly position: Size, era: Size, in_era: timeline.Guess }

pub spec fn Calendar.has_guess(self, guess: Guess, time: Moment) -> Bool {
  guess.in_era.time == time
    and @is_era_of(guess.era, time)
    and guess.in_era.position <= @eras[guess.era].line.calls
}

pub fn Calendar.new(times: [Moment]) -> Calendar fails OutOfOrder {
  claim succeeds == in_order(times, 0, times.size)
  claim if succeeds { result.calls == times.size and result.times == times }

  era = Era { from: 0, to: times.size, line: Timeline.new(times) }
  Calendar { calls: times.size, times: proof_only(times), eras: [era] }
}

// Guesses how many calls are earlier than a time, and starts to fetch what it takes to be sure.
pub inline fn Calendar.guess(self, time: Moment) -> Guess {
  claim @has_guess(result, time)

  var era = @eras.size - 1
  while era > 0 and not @eras[era].line.begins_before(time) { era -= 1 }

  in_era = @eras[era].line.guess(time)
  Guess { position: @eras[era].from + in_era.position, era, in_era }
}

// Returns how many calls are earlier than the time that was guessed at.
pub inline fn Calendar.calls_before(self, guess: Guess) -> Count {
  spec time = guess.time()

  proved require @has_guess(guess, time)
  claim result <= @calls and is_position(@times, time, result)

  era = @eras[guess.era]
  min(era.from + era.line.calls_before(guess.in_era), era.to)
}

pub spec fn Guess.time(self) -> Moment { @in_era.time }

// Returns the times of the calls from `from` on, followed by room for so many more.
pub fn Calendar.unpack(self, from: Count, room: Count) -> List<Moment> {
  require from <= @calls
  claim result.size == @calls - from + room and result[..@calls - from] == @times[from..]

  var times = List.filled(@calls - from + room, Moment.epoch())
  for number, era in @eras {
    invariant every k in from..(if number == 0 { 0 } else { @eras[number - 1].to }) {
      times[k - from] == @times[k]
    }

    start = max(from, era.from)
    if start < era.to {
      era.line.unpack(start - era.from, edit times[start - from..era.to - from])
    }
  }

  times
}

// Keeps the calls before `from`, and puts these in a new era after them.
pub fn Calendar.replace_from(edit self, from: Count, times: [Moment]) {
  proved require from <= @calls and 0 < times.size <= (1 << 48) - from
  proved require in_order(times, 0, times.size) and (from == 0 or @times[from - 1] <= times[0])
  claim @times == (old @times)[..from] + times

  @eras.truncate(@eras.partition_point(era => era.from < from))
  prove every era in @eras { era.from < from }
  for edit era in @eras { era.to = min(era.to, from) }

  @eras.push(Era.new(from, times))
  @calls = from + times.size
  @times = proof_only(@times[..from] + times)
}

pub fn Calendar.size_in_bytes(self) -> Int {
  footprint.of_pushed_list(@eras.size, bytes_per.era) + @eras.sum(era => era.line.size_in_bytes())
}

fn Era.new(from: Count, times: [Moment]) -> Era {
  require from + times.size <= 1 << 48
  proved require in_order(times, 0, times.size)
  claim result.from == from and result.to == from + times.size and result.line.times == times

  line = Timeline.new(times) catch _ { panic("the times are in order") }
  Era { from, to: from + times.size, line }
}

// Whether the calls before an era are all earlier than a time, and none after it is.
spec fn Calendar.is_era_of(self, number: Int, time: Moment) -> Bool {
  0 <= number < @eras.size and every k, call in @times {
    (k >= @eras[number].from or call < time) and (k < @eras[number].to or call >= time)
  }
}

// Whether these eras have the first of a log's calls, with no gap between them.
spec fn are_eras_for(eras: [Era], times: [Moment]) -> Bool {
  every number, era in eras {
    era.from == (if number == 0 { 0 } else { eras[number - 1].to })
      and (number == 0 or era.from < era.to)
      and era.to <= times.size
      and era.line.times[..era.to - era.from] == times[era.from..era.to]
  }
}

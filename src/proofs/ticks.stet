// The lemmas for ticks.stet.

part of ticks

// Any two times of a run that goes by a step are a whole number of steps apart.
pub proof fn are_steps_apart(
  times: [Moment],
  from: Int,
  to: Int,
  step: Int,
  earlier: Int,
  later: Int,
) {
  require go_by(times, from, to, step), 0 <= from <= earlier <= later < to <= times.size
  claim is_multiple(times[later].micros() - times[earlier].micros(), step)
  decreases later - earlier

  if earlier < later { are_steps_apart(times, from, to, step, earlier, later - 1) }
}

proof fn go_by_divisor(times: [Moment], from: Int, to: Int, step: Int, divisor: Int) {
  require go_by(times, from, to, step), is_multiple(step, divisor)
  claim go_by(times, from, to, divisor)
}

proof fn odd_is_nearly_inverse(odd: u32) {
  require odd % 2 == 1
  claim (1 -% odd *% odd) % 8 == 0

  (eights, rest) = (Int(odd) / 8, Int(odd) % 8)
  prove odd * odd == 8 * (8 * eights * eights + 2 * eights * rest) + rest * rest
}

proof fn error_is_squared(odd: u32, inverse: u32, round: Int) {
  require 0 <= round < 4, (1 -% odd *% inverse) % (1 << (3 << round)) == 0
  claim (1 -% odd *% (inverse *% (2 -% odd *% inverse))) % (1 << (6 << round)) == 0

  error = 1 -% odd *% inverse
  prove 1 -% odd *% (inverse *% (2 -% odd *% inverse)) == error *% error
  unit = 1 << (3 << round)
  prove error * error == (error / unit) * (error / unit) * (1 << (6 << round))
}

proof fn inverse_undoes(number: u32, odd: u32, inverse: u32) {
  require odd *% inverse == 1
  claim number *% odd *% inverse == number and number *% inverse *% odd == number

  prove number *% odd *% inverse == number *% (odd *% inverse)
  prove number *% inverse *% odd == number *% (odd *% inverse)
}

proof fn divides_exactly(tick: Tick, gap: Int) {
  require is_multiple(gap, tick.micros), gap < 1 << 62
  claim gap >= 0
    and u32.wrap(u64.wrap(gap) >> tick.twos) *% tick.inverse == u32.wrap(gap / tick.micros)

  (count, odd) = (gap / tick.micros, tick.micros >> tick.twos)
  prove u64.wrap(gap) >> tick.twos == count * odd
  prove u32.wrap(count * odd) == u32.wrap(count) *% u32.wrap(odd)
  inverse_undoes(u32.wrap(count), u32.wrap(odd), tick.inverse)
}

proof fn few_ticks_are_whole(tick: Tick, gap: u32) {
  spec count = (gap *% tick.inverse).rotate_right(tick.twos % 32)

  claim count > tick.most_ticks or is_multiple(gap, tick.micros)

  odd = tick.micros >> tick.twos
  inverse_undoes(gap, u32.wrap(odd), tick.inverse)
  if count == 0 {
    rotation_is_shift(gap *% tick.inverse, tick.twos % 32)
  } else if count <= tick.most_ticks {
    prove count * tick.micros < 1 << 32
    prove odd >= 1 and 1 << tick.twos <= tick.micros < 1 << 32

    rotation_is_shift(gap *% tick.inverse, tick.twos)
    prove (count << tick.twos) * odd == count * tick.micros
  }
}

proof fn rotation_is_shift(word: u32, places: Int) {
  require 0 <= places < 32, word.rotate_right(places) << places < 1 << 32
  claim word == word.rotate_right(places) << places
}

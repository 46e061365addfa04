// Checks that a query costs little more when its period is 50 times as long, at usual and tiny
// shares, and by the numbers that match them. One that read all of its calls would take 50 times as
// long.
import dominant { Index, Reason, Share }
import random
import ./lib/timing { timed }

const short = 600_000
const long = 50 * short
const most_times_slower = 10

type Anchor = oldest | newest
type Way = share | number

data TooSlow { share: Share, way: Way, short_time: Duration, long_time: Duration }

fn ask_twenty(index: Index, share: Share, length: Int, anchor: Anchor, way: Way) {
  for query in 0..20 {
    (from, to) = match anchor {
      :oldest => (12_345 * query, 12_345 * query + length)
      :newest => (index.calls - length - 12_345 * query, index.calls)
    }

    _ = match way {
      :share => index.above(share, from, to)
      :number => index.at_least(share.cutoff(to - from) + 1, from, to)
    }
  }
}

// Takes the best of many rounds, so that a busy machine doesn't matter.
fn best_time(index: Index, share: Share, length: Int, anchor: Anchor, way: Way) -> Duration {
  var best = 1h
  for _ in 0..30 {
    best = min(best, timed(() => ask_twenty(index, share, length, anchor, way)))
  }

  best
}

fn check(index: Index, share: Share, anchor: Anchor) {
  for way in Way.all {
    (short_time, long_time) =
      (best_time(index, share, short, anchor, way), best_time(index, share, long, anchor, way))
    Console.print(
      "20 queries at {share}, by {way.name}: {short_time} if short, {long_time} if long"
    )
    if long_time > (short_time + 20us) * most_times_slower {
      fail TooSlow { share, way, short_time, long_time }
    }
  }
}

// Its periods end at the newest call, after a burst of a reason that's otherwise rare. So the
// reason has to be counted in a volume that doesn't list it.
fn check_grown(reasons: [Reason], limit: Share) {
  var index = Index.new(reasons, limit)
  index.add(List.filled(long / 90, Reason(60_000)))
  index.add(reasons[..short / 20])
  for share in [Share.percent(1), limit] { check(index, share, :newest) }
}

fn main() {
  var rng = random.new(1)
  reasons = List.filled_by(long + short, _ => Reason(rng.below(1 << rng.below(17))))

  // A limit below 1/1024 gets a ledger with no steps, whose candidates are counted in another way.
  for limit in [Share.fraction(1, 1000), Share.fraction(1, 10_000)] {
    index = Index.new(reasons, limit)
    for share in [Share.percent(1), limit] { check(index, share, :oldest) }
    check_grown(reasons, limit)
  }
}

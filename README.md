# dominant
Names every reason that makes up more than a chosen share of the calls in any period, with its exact count. On a log of a hundred million calls, that takes about 2 microseconds, whether the period is an hour or years.

Add it to a program with `stet add DIR agency/dominant`, where DIR is this folder.

```stet
import agency/dominant { CallLog, Share }

fn main() {
  start = Moment.from_seconds(1_800_000_000)
  times = [start, start + 5m, start + 20m, start + 40m, start + 2h]

  // This log can be asked about any share from 1% up.
  log = CallLog.new(times, [7, 12, 7, 30, 12], Share.percent(1))

  answer = log.above(Share.percent(25), start, start + 1h)
  for tally in answer.reasons {
    Console.print("reason {tally.reason}: {tally.count} of {answer.calls} calls")
  }
}
```
That prints `reason 7: 2 of 4 calls`. Reasons 12 and 30 are at exactly 25% of that hour, and so aren't above it.

| Call | What it does | Fails with |
|-|-|-|
| `Share.percent(5)`, `Share.fraction(1, 3)` | Makes an exact share, from 0 to 100%. | `NotAShare` |
| `CallLog.new(times, reasons, smallest_share)` | Builds a log from each call's time and reason code (any `u32`), in order of time. | `UnequalLists`, `OutOfOrder` |
| `log.above(share, start, end)` | Answers for the calls from `start` up to, but not including, `end`. | `ShareTooSmall`, `BackwardPeriod` |
| `Index.new(reasons, smallest_share)` | Builds a smaller index that has no times. | |
| `index.above(share, from, to)` | Answers for the calls at positions `from..to`. | `ShareTooSmall`, `BadRange` |
| `size_in_bytes()` | Estimates the memory that a log or an index holds. | |

An answer has the period's number of `calls`, and its `reasons`, with the most common first. `ShareTooSmall` has the `limit`, and so does its message. Neither a log nor an index changes once it's built.

## The demo
`stet run demo/main.stet` makes up a year of calls, and prints:

    2026: above 5% of 3,153,600 calls
      Change of address  356,982
      Refund status      181,544
    Two weeks in April: above 25% of 120,960 calls
      Refund status       60,539
    An hour of the outage: above 25% of 360 calls
      Can't sign in          296
    2026 in detail: a share of 0.1% is too small: the index was built for shares of 1% or more

## How it works
The log is covered by blocks that overlap by half, at sizes that double (src/blocks.stet). Each block lists the few reasons that could be above the smallest share of a period inside it (src/candidates.stet). A query picks one block, reads fewer than 4 / share of its candidates, and counts each one in the compressed log, which is a wavelet tree in the shape of a Huffman code (src/sequence.stet). A very short period, of up to 2,048 calls if the limit is 1%, has no list, and is searched for in that tree directly.

## Speed
test/full_size.stet has 100 million calls over three years, with times in seconds, 1,000 skewed reasons and a limit of 1%. On four cores of an AMD EPYC, the log is built in 1.7 s. It holds 160 MB, of which the times are 37, where the two lists that it came from take 1,200. These are means over random periods:

| Period | Above 1% | Above 10% | Counting every call |
|-|-:|-:|-:|
| A minute | 4.5 µs | 1.5 µs | 20 µs |
| An hour | 2.1 µs | 1.5 µs | 50 µs |
| A day | 1.9 µs | 1.5 µs | 480 µs |
| Four weeks | 2.0 µs | 1.3 µs | 12 ms |
| A year | 2.4 µs | 0.9 µs | 160 ms |
| Nearly three years | 0.8 µs | 0.3 µs | 450 ms |

A minute is slowest because it has the most reasons above 1%, and three years is fastest because its ends stay in the cache. With a million different reasons, periods of an hour or more are as quick, but the build takes 20 s.

## What's proved
These hold for calls that return. The package isn't proved to be free of panics, or its walks down the tree to end.
- A query is refused as too small exactly when its share is below the index's limit, and the refusal has that limit. Otherwise it's refused only if its period is backward, or its positions are outside the index.
- A log is accepted exactly when it has a time for each reason, and the times are in order.
- Shares are compared exactly, and a count is above a share's cutoff exactly when it's strictly above that share.
- The block that's chosen for a period holds all of it. A reason that's above a supported share of the period has enough calls in that block to qualify for its list, and for the part of the list that's read.

## What's only tested
That an answer has every reason above the share, no other, and exact counts. It depends on filling and reading the lists, counting in the compressed log, and turning times into positions, none of which is proved. The tests compare answers with a plain count, for every range of short logs, random periods of longer ones, and 30 periods of the hundred million calls. They also check the limit of 4 / share candidates. Speed is only measured.

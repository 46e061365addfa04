# dominant
Names every reason that makes up more than a chosen share of the calls in any period, or that has [at least a chosen number](#asking-by-number) of them, with its exact count. On a typical log of a hundred million calls, at shares from 1% up, that takes about half a microsecond, whether the period is an hour or years. [Speed](#speed) says what's slower. A log can [take new calls](#a-growing-log), late ones too.

Add it to a program with `stet add DIR agency/dominant`, where DIR is this folder.

```stet
import agency/dominant { CallLog, Share }

fn main() {
  start = Moment.from_seconds(1_800_000_000)
  times = [start, start + 5m, start + 20m, start + 40m, start + 2h]

  // This log can be asked about any share from 1% up.
  log = CallLog.new(times, [7, 12, 7, 30, 12], Share.percent(1))

  answer = log.above(Share.percent(25), start, start + 1h)
  for tally in answer.reasons {
    Console.print("reason {tally.reason}: {tally.count} of {answer.calls} calls")
  }

  for tally in log.at_least(2, start, start + 3h).reasons {
    Console.print("reason {tally.reason} had {tally.count} calls")
  }
}
```
The first question prints `reason 7: 2 of 4 calls`. Reasons 12 and 30 are at exactly 25% of that hour, and so aren't above it. The second prints `reason 7 had 2 calls` and `reason 12 had 2 calls`, since "at least" takes in the number itself.

| Call | What it does | Fails with |
|-|-|-|
| `Share.percent(5)`, `Share.fraction(1, 3)` | Makes an exact share, from 0 to 100%. | `NotAShare` |
| `CallLog.new(times, reasons, smallest_share)` | Builds a log from each call's time and reason code (any `u32`), in order of time. | `UnequalLists`, `OutOfOrder` |
| `log.add(times, reasons)` | Adds a batch, which is given as for a build. Its calls may be late by any amount. | `UnequalLists`, `OutOfOrder` |
| `log.above(share, start, end)` | Answers for the calls from `start` up to, but not including, `end`. | `ShareTooSmall`, `BackwardPeriod` |
| `log.at_least(number, start, end)` | Names the reasons that have `number` or more of those calls. | `NotPositive`, `BackwardPeriod`, `NumberTooSmall` |
| `log.all_calls()` | Hands back every call, as `(times, reasons)` for [building again](#building-again). | |
| `Index.new(reasons, smallest_share)` | Builds a smaller index that has no times. | |
| `index.add(reasons)` | Adds calls at its end. The old ones keep their positions. | |
| `index.above(share, from, to)` | Answers for the calls at positions `from..to`. | `ShareTooSmall`, `BadRange` |
| `index.at_least(number, from, to)` | Names the reasons that have `number` or more of those calls. | `NotPositive`, `BadRange`, `NumberTooSmall` |
| `index.all_reasons()` | Hands back every call's reason, by position. | |
| `size_in_bytes()` | Estimates the [memory](#memory) that a log or an index holds, and is never too low. | |

An answer has the period's number of `calls`, and its `reasons`, with the most common first. `ShareTooSmall` has the `limit`, and so does its message.

## Asking by number
A number that's larger than the period's calls names no reason. Zero or less is refused as `NotPositive`, which has the `number`, even if the period is bad too.

**In a period of over 8,192 calls, the number has to be strictly above the log's smallest share of them.** The log keeps no list of rarer reasons, and finding them would mean reading the whole period. So a log built for 1% answers "at least 10,000" for a period of up to 999,999 calls, and refuses it for one of a million:

    10000 is too few of 1000000 calls: the index only lists reasons that are above 1% of a period, so ask for at least 10001

That's `NumberTooSmall`, which has the `limit`, the period's `calls`, and the `smallest` number that it allows. Build with a share that's below your number in your busiest period: 0.1% allows 10,000 in anything under ten million calls. An existing log's limit can be lowered by [building again](#building-again). A share of 0 allows every number, and [Speed](#speed) says what tiny shares cost.

## A growing log
```stet
var log = CallLog.new([start, start + 5m, start + 20m], [7, 12, 7], Share.percent(1))
log.add([start + 40m, start + 2h], [30, 12])

// The first two of these are late.
log.add([start + 10m, start + 40m, start + 3h], [30, 30, 99])

answer = log.above(Share.percent(25), start, start + 1h)
```
That hour now has 6 calls, and the answer is reason 30 with 3, then 7 with 2. Added calls count at once, each at its own time and after any older calls with that time, and you needn't keep them. A batch may be empty, or bring new codes. One that's refused changes nothing, and the position in `OutOfOrder` is within the batch. The smallest share never changes.

**A batch that's dated in the future slows every later addition,** since the calls that come on time are then late, and each addition writes all the future ones again. No batch is refused for its dates, so check them first. On the log below, a day's 90,000 calls in the wrong century took a minute's addition from about 0.1 ms to 2, and a month's 2.7 million took it to 27. A batch that's sent twice is counted twice. The cure for both is to [build again](#building-again).

test/growing.stet grows the log of a hundred million calls that [Speed](#speed) describes, with a tenth of the new calls up to an hour late. These are its means on four shared cores of an AMD EPYC, where building that log at once takes 125 ms:

| | Measured | Against a log built at once | Limit |
|-|-:|-:|-:|
| Adding a minute's calls, for a week | 0.23 ms | 0.002 builds | 0.01 |
| Adding a day's calls, for 200 days | 5 ms | 0.043 builds | 0.1 |
| Adding a call from before the first | 350 ms | 2.7 builds | a few |
| A query of any period | 0.5 µs | 1.0 to 1.2 times | 5 |
| Memory | 369 MB | 1.16 times | 1.5 |

- Asked over and over, the last hour takes 0.08 µs, and the three years up to the newest call 0.17 µs. The last day, month or year takes 2 to 3 times what it does on a log built at once.
- A log that's never added to is the size that it was before logs could grow, and its queries are up to about 6% slower.
- Most additions take less than the mean, and a few far more. About every five days of minutes, or three months of days, one builds the whole log again. That takes from 0.3 to 0.6 s, and **for that long it needs the 1,200 MB of raw calls as well,** so set any limit as [Memory](#memory) says. A batch that's months late does the same. The addition after that, like the first after a build, takes about 35 ms.
- A log with more reasons pays more to grow, and [Memory](#memory) has the limit. With a million, it went from 420 MB to about 910, a minute's calls took 6 ms, and the first addition took 1.1 s, or one and a half builds.

## Building again
`log.all_calls()` hands back each time and reason exactly as it was given, in order of time, and among equal times in the order that they were added. It leaves the log as it was, and takes about one and a half builds.

To lower the limit, build from all of them:
```stet
(times, reasons) = log.all_calls()
log = CallLog.new(times, reasons, Share.fraction(1, 1000))
```
To drop calls that are dated in the future, build from those before them:
```stet
(times, reasons) = log.all_calls()
kept = times.partition_point(time => time <= now)
log = CallLog.new(times[..kept], reasons[..kept], log.index.smallest_share)
```
To drop any other batch, such as one that was sent twice, leave out one call for each of its own. Give it just as it was added:
```stet
fn without_batch(log: CallLog, bad_times: [Moment], bad_reasons: [Reason]) -> CallLog {
  var (times, reasons) = log.all_calls()
  var dropped = 0
  for call in 0..times.size {
    if bad_times.get(dropped) == times[call] and bad_reasons[dropped] == reasons[call] {
      dropped += 1
    } else {
      (times[call - dropped], reasons[call - dropped]) = (times[call], reasons[call])
    }
  }

  kept = times.size - dropped
  CallLog.new(times[..kept], reasons[..kept], log.index.smallest_share)
}
```

## Memory
**`size_in_bytes()`** is never less than what a log or an index holds in a native program, and at most a quarter more, plus 4,000 bytes. For the full log, which is the one that [Speed](#speed) describes, it's within 1%.

**Being able to grow** costs nothing until the first addition, which can more than double a log's size, however small the batch. Against a log that's built at once from the same calls, it adds at most

    calls × min(1 + codes / 2,500, 14) + codes × 400 + 10,000 bytes

where `codes` is the number of different reasons. For a hundred million calls at 1%, with the full log's times, that comes to:

| Codes | Built at once | Growing added | Upper limit |
|-|-:|-:|-:|
| 2,000, as in the full log | 319 MB | 50 MB | 181 MB |
| 10,000, equally common | 415 MB | 248 MB | 504 MB |
| 65,536, equally common | 441 MB | 677 MB | 1,426 MB |

**A build** of the full log finishes under a memory limit of twice what the log holds, and needs about 1.2 times. The raw calls, at 12 bytes each, aren't counted in that. A log that's shorter or has many codes needs more for its size, since a build has scratch space. For any log or index, allow

    2 × what it will hold + 400 bytes for each code + 80 MB

**A growing log** needs the raw calls' room as well, since an addition sometimes builds it all again. That happens now and then even if every call is on time. Allow

    12 bytes for each call + 2 × what it will hold once it has grown + 400 bytes for each code + 80 MB

That takes in the log itself, but not your batches. For the full log it's about 2,000 MB, and the peak was 1,600. With 65,536 codes it's about 3,500 MB, and the peak was 2,300.

**Building again** from `all_calls()` needs 12 bytes for each call, a build's limit, and the old log for as long as you keep it.

## The demo
`stet run demo/main.stet` makes up a year of calls, and prints:

    2026: above 5% of 3,153,600 calls
      Change of address  356,982
      Refund status      181,544
    Two weeks in April: above 25% of 120,960 calls
      Refund status       60,539
    An hour of the outage: above 25% of 360 calls
      Can't sign in          296
    2026 in detail: a share of 0.1% is too small: the index was built for shares of 1% or more

[DESIGN.md](DESIGN.md) says how it works.

## Speed
test/office_hours.stet is the load that the package is tuned for. It has 100 million calls over three years, mostly in office hours, with times in milliseconds, 2,000 skewed and surging reasons and a limit of 1%. It asks two million times, one after another, about periods from five minutes to three years and shares from 1% to 25%.

On four shared cores of an Intel Xeon, the log is built in about 0.33 s, and the queries take 1.06 s together. The log holds 319 MB, of which the times are 176, where the two lists that it came from take 1,200. Where time and memory pulled apart, time won. These are means for a query:

| Calls in the period | Above 1% | Above 4 to 8% | Above 9 to 25% |
|-|-:|-:|-:|
| Under 256 | 1.3 µs | 0.44 µs | 0.23 µs |
| 256 to 2,048 | 1.2 µs | 0.32 µs | 0.27 µs |
| 2,048 to 8,192 | 2.7 µs | 0.46 µs | 0.40 µs |
| 8,192 to 65,536 | 1.3 µs | 0.47 µs | 0.41 µs |
| 65,536 to a million | 0.9 µs | 0.47 µs | 0.38 µs |
| 1 to 10 million | 1.3 µs | 0.60 µs | 0.35 µs |
| Over 10 million | 1.2 µs | 0.35 µs | 0.27 µs |

A question by number takes about as long as one by the share that it comes to. A small number in a short period can name many reasons: at least 1 of 8,192 calls took about 20 µs to name 1,000, and up to 0.2 ms for 4,000.

Counting every call of a year takes over 100 ms. Other logs differ in these ways:
- With times in seconds and 1,000 reasons (test/full_size.stet), the log holds 199 MB. With a million reasons it holds 303 MB and is built in 0.85 s, and a query of an hour at 1% takes 6 µs.
- Many reasons near the share make a query slower, since each is counted. With 100 equally common reasons, one at 1% takes about 17 µs.
- Shares below 1/256 are much slower. With a million reasons, a query takes about 55 µs at 0.1%, and from 0.2 to 1.5 ms at 0.01%.
- At those shares, a period of under 512 / share calls may be read in full, so its cost grows with its length. At a share of 0, that's any period. In a log with a million reasons, naming the 200 that a period has took under 0.1 ms for an hour, and 65 ms for a year.
- One stretch with many candidates makes the whole index larger, since every row of the ledger is as wide as the widest. If just 140,000 of the calls come grouped by their 2,000 reasons, an index for 1% grows from 130 MB to 252. With 2 million calls in short runs of new reasons, one for 0.1% grew from 213 MB to 1,067, where its list of reasons takes 400.
- If a few times are far from all the others, the guesses are poor, and a query takes about 1 µs more.
- The build uses every core, and takes 0.8 s on one. AVX-512 is used if it's there, and makes little difference.

## What's proved
The claims are on `new`, `add`, `above`, `at_least`, `all_calls` and `all_reasons` in dominant.stet. They hold for any log, limit, batches and period, and compare an answer with a plain count of the calls that the log was given (`Answer.is_right_for` and `is_right_for_number`).
- **An answer is right.** It names each reason that's strictly above the share, or that has at least the number of calls, once, and no other. Each count is exact, and so is the number of calls. The most common reason comes first, and among equal counts, the lowest code.
- **A period has the calls from its start up to, but not including, its end,** and no others, whether it's given by times or by positions.
- **A query by share is refused as too small exactly when its share is below the limit,** and the refusal has that limit. Otherwise it's refused only if its period is backward, or its positions are outside the index.
- **A query by number is refused for just three causes,** and the first that applies is reported:
  1. The number is zero or less. The refusal has that number.
  2. The period is backward, or its positions are outside the index.
  3. The period has over 8,192 calls, and the number isn't above the limit's share of them. The refusal has the limit, and the smallest number that's allowed.
- **A log or a batch is accepted exactly when it has a time for each reason, and the times are in order.**
- **A refused batch changes nothing,** and no batch changes the smallest share.
- **After a batch, each time has the calls that it had, and then the batch's.** So no period loses a call, or gains one that wasn't added. An index has its old calls at their old positions, and then the new ones.
- **A log hands back just the calls that it accepted,** in order of time, and each time has its calls in the order that they were added. An index hands back each position's reason.
- **How calls were split into batches, and how late they came, changes no answer for a period of time.** The same goes for positions, if calls that share a time came in the same order (`batches_dont_matter`, `one_answer_is_right` and `one_answer_is_right_for_number`).
- **A share is just the fraction that it was made from,** and is refused only if it isn't from 0 to 100%.
- **A long period never gets the call-by-call search that a short one may get.** In a grown log, a period is in at most three parts, and no long part gets it. That no other step reads the whole period is only tested.
  - Long is over 8,192 calls. Below a share of 1/256, it also has to be 512 / share calls or more, so no period is long at a share of 0.
  - For a query by number, that share is (number − 1) / the period's calls, or the log's limit if that's larger.
- **A query always ends, and never panics.** The same goes for handing the calls back, and for a build or an addition, unless a ledger would take more than 2^56 bytes, or the log would have more than 2^48 calls, which no list can hold.

The proofs go through all of the code that builds, reads and unpacks the compressed log, the times, the lists, the ledger and the census, on any number of cores. They take Stet's own library on trust, and say nothing of running out of memory, or of how long a call takes.

`stet add` tells of about 160 unproved guards and two calls of `panic`, since it only makes a quick check. They're checked at run time, and the last claim above shows that none of those in a build, an addition or a query can fail, with its two exceptions. The rest are in `size_in_bytes`, and in a helper for the tests.

## What's only tested
- **That a long period costs little more than a short one.** The proofs rule out the search, but don't limit how much is read to count the candidates. The tests check the limit of 4 / share candidates, and test/long_periods.stet checks that a period 50 times as long takes under 10 times as long, at 1%, 0.1% and 0.01%, by share and by number, in a grown index too.
- **What growing costs,** in time and in memory. test/growing.stet checks the limits in the table above, taking "a few" as 5. It also checks that handing the calls back takes under 5 builds, that three years take under 5 times as long as the last hour, and that the estimate of the size is at most 1% above what the log holds.
- **The figures in [Memory](#memory).** measure/sizes.stet compares the estimate with Stet's own `bytes.memory_size`, on logs and indexes of many shapes, and checks what growing adds to those, and to the table's last two. The estimate copies the allocator's rules, so run that with each new release of Stet. measure/memory_limits.stet builds and grows the full log, and logs of other shapes, in tasks with those limits. Each is run by the script of its name in test/. The scratch space was measured on four cores.
- That a refusal for `OutOfOrder` has the first such position, and that refusals have the right details apart from those named above.
- How shares and refusals are shown, and that equal shares are `==`.
- That a skewed log is small, and that the guesses at times are close. No answer depends on either. Other logs can be larger than the lists that they came from, as Speed shows.

The tests also compare answers with a plain count, for every range of short logs, periods across a segment's edge, random periods of longer logs of many shapes (test/odd_logs.stet), both built at once and grown, three years of daily batches (test/daily_batches.stet), reasons that first come after millions of calls (test/late_reasons.stet), and 130 periods of a hundred million calls.

The speeds above are only measured.

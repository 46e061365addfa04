# dominant
This package tells you what dominated any period in a log of service calls. You give it each call's time and reason code. It names every reason that makes up more than a chosen share of a period's calls, or that has at least a chosen number of them, with its exact count.

A question costs about the same whether its period is an hour or three years. A typical log of a hundred million calls is built in under a second, holds 319 MB, and answers in about a microsecond at shares from 1% up. A log can take new calls, late ones too.

## A first program
Make a program, and add the package to it. DIR is this folder.

    stet new report tool empty
    cd report
    stet add DIR agency/dominant

Put this in src/main.stet, and run it with `stet run`:
```stet
import agency/dominant { CallLog, Share }

fn main() {
  start = Moment.from_seconds(1_800_000_000)
  times = [start, start + 5m, start + 20m, start + 40m, start + 2h]

  // This log can be asked about any share from 1% up.
  var log = CallLog.new(times, [7, 12, 7, 30, 12], Share.percent(1))

  answer = log.above(Share.percent(25), start, start + 1h)
  for tally in answer.reasons {
    Console.print("reason {tally.reason}: {tally.count} of {answer.calls} calls")
  }

  // These two calls came late.
  log.add([start + 10m, start + 40m], [30, 30])
  for tally in log.at_least(2, start, start + 1h).reasons {
    Console.print("reason {tally.reason} had {tally.count} calls")
  }
}
```
It prints:

    reason 7: 2 of 4 calls
    reason 30 had 3 calls
    reason 7 had 2 calls

In the first question, reasons 12 and 30 are at exactly 25% of the hour, and so aren't above it. For a larger example, run `stet run demo/main.stet` in this folder, which asks about a made-up year.

## The calls
| Call | What it does | Fails with |
|-|-|-|
| `Share.percent(5)`, `Share.fraction(1, 3)` | Makes an exact share, from 0 to 100%. | `NotAShare` |
| `CallLog.new(times, reasons, smallest_share)` | Builds a log from each call's time and reason code (any `u32`), in order of time. | `UnequalLists`, `OutOfOrder` |
| `log.add(times, reasons)` | Adds a batch, which is given as for a build. It may be empty, bring new codes or be late by any amount. | `UnequalLists`, `OutOfOrder` |
| `log.above(share, start, end)` | Names the reasons above a share of the calls from `start` up to, but not including, `end`. | `ShareTooSmall`, `BackwardPeriod` |
| `log.at_least(number, start, end)` | Names the reasons that have `number` or more of those calls. | `NotPositive`, `BackwardPeriod`, `NumberTooSmall` |
| `log.all_calls()` | Hands back every call, as `(times, reasons)`. | |
| `log.size_in_bytes()` | Estimates the [memory](#memory) that the log holds. | |

An answer has the period's number of `calls`, and its `reasons`. The most common comes first, and among equal counts, the lowest code. The smallest share is the log's *limit*, and a refusal of a smaller one says what it is. You needn't keep your lists after a build or an addition.

If your calls have no times, use `Index.new(reasons, smallest_share)`, which is smaller. An index has `add(reasons)`, which adds at its end, `all_reasons()` and `size_in_bytes()`. Its `above` and `at_least` take positions, and fail with `BadRange` if those are backward or outside it. A log's own is `log.index`.

## What to watch for
**In a period of over 8,192 calls, a number has to be strictly above the limit's share of them.** A log built for 1% answers "at least 10,000" for up to 999,999 calls, and refuses it for a million. The refusal has the smallest number that's allowed. So choose a limit that's below your number in your busiest period. A limit of 0 allows every number.

**Check a batch's dates before you add it.** No batch is refused for its dates, and one that's dated in the future slows every later addition, which has to write all the future calls again. A month's calls in the wrong century made additions hundreds of times slower. A batch that's sent twice is counted twice. The cure for both is to [build again](#building-again).

**Join old batches into one before you add them,** since each one that's months late builds the log again. Adding 20 old days to a log of a hundred million calls, one at a time, took 10 s.

**Now and then an addition builds the whole log again,** even if every call is on time. At a hundred million calls, that's about every five days if you add each minute, or every three months if you add daily. It takes as long as a few builds, and needs [more memory](#memory). Additions also cost far more in a log with very many codes.

**Many reasons near the share make a question slower, and more so in a grown log.** With 100 equally common reasons at 1%, periods up to the newest call took 13 to 32 µs, against 4 to 7 on a log built at once.

**Shares below 1/256 are much slower,** by tens to thousands of times in a log with a million codes. At those shares, a period of under 512 / share calls may be read in full, so its cost grows with its length. At a share of 0, that's any period. A small number in a short period is slower too, since it can name thousands of reasons.

**Some logs are much larger than others.** One part with many leading reasons makes the whole index larger. Grouping just 140,000 of a hundred million calls by their 2,000 reasons doubled an index for 1%. With 2 million calls in short runs of new reasons, one for 0.1% grew from 213 MB to 1,067, which is more than its list of reasons. A few times that are far from all the others also make each question a little slower.

## Building again
`log.all_calls()` hands back each time and reason exactly as it was given, and leaves the log as it was. A log's limit never changes, so to lower it, build from all of its calls:
```stet
(times, reasons) = log.all_calls()
log = CallLog.new(times, reasons, Share.fraction(1, 1000))
```
To drop calls that are dated in the future, build from those before them:
```stet
(times, reasons) = log.all_calls()
kept = times.partition_point(time => time <= now)
log = CallLog.new(times[..kept], reasons[..kept], log.index.smallest_share)
```
To drop any other batch, such as one that was sent twice, copy `without_batch` from dominant.tests, and give it that batch just as it was added.

## Memory
`size_in_bytes()` is never less than what a log or an index holds in a native program, and at most a quarter more, plus 4,000 bytes. For the *full log* it's within 1%. That's the load that the package is tuned for: a hundred million calls over three years, with 2,000 reason codes and a limit of 1%.

**The first addition can more than double a log's size,** however small the batch. Against a log that's built at once from the same calls, being able to grow adds at most

    calls × min(1 + codes / 2,500, 14) + codes × 400 + 10,000 bytes

where `codes` is the number of different reasons. The full log grew from 319 MB to 369. With 65,536 equally common codes, it grew from 441 MB to 1,118.

If you set a memory limit, allow this much:

| For | Allow |
|-|-|
| A build | 2 × what it will hold + 400 bytes for each code + 80 MB |
| A log that grows | 12 bytes for each call + 2 × what it will hold once it has grown + 400 bytes for each code + 80 MB |
| Building again | 12 bytes for each call + a build's limit + the old log, for as long as you keep it |

The first two leave out the lists that you pass in, which take 12 bytes for each call. The full log can be built in twice what it holds. To grow, it should have about 2,000 MB, or 3,500 with 65,536 codes.

## What's proved
These hold for any log, limit, batches and period. The claims are on the calls in dominant.stet and src/share.stet, and in src/laws.stet. `stet prove` checks them.
- **An answer is right,** against a plain count of the calls that the log was given. It names each reason that's strictly above the share, or that has at least the number of calls, once, and no other. Its counts are exact, and in the order given above.
- **A period has the calls from its start up to, but not including, its end,** and no others.
- **A question by share is refused as too small exactly when its share is below the limit,** and the refusal has that limit. Otherwise it's refused only for a bad period, which is one that's backward, or outside an index.
- **A question by number is refused for just three causes,** and the first that applies is reported. The number is zero or less, the period is bad, or the number is too small for a period of over 8,192 calls. The first refusal has the number, and the last has the limit and the smallest number that's allowed.
- **A log or a batch is accepted exactly when it has a time for each reason, and the times are in order.** A refused batch changes nothing, and no batch changes the limit.
- **After a batch, each time has the calls that it had, and then the batch's.** An index has its old calls, and then the new ones. Each hands back just those calls, in that order.
- **How calls were split into batches, and how late they came, changes no answer for a period of time.** The same goes for positions, if calls that share a time came in the same order.
- **A share is just the fraction that it was made from,** and is refused only if it isn't from 0 to 100%.
- **A long period never gets the call-by-call search that a short one may get.** In a grown log, a period is in at most three parts, and no long part gets it. Long is over 8,192 calls, and below a share of 1/256, also 512 / share or more. For a number, that share is (number − 1) / the period's calls, or the limit if that's larger.
- **A question always ends, and never panics.** The same goes for handing the calls back. It goes for a build or an addition too, unless the log would have over 2^48 calls, or one of its tables would take over 2^56 bytes.

The proofs take Stet's own library on trust, and say nothing of running out of memory, or of how long a call takes. `stet add` only makes a quick check, so it tells of unproved guards and calls of `panic`. The last claim shows that none of those can fail in a build, an addition or a question, with its two exceptions. It doesn't cover `size_in_bytes`.

## What's only tested
- That a long period costs little more than a short one, and what growing costs, are only tested. The proofs rule out the search, but don't limit how much else is read.
- So are the estimate of size, the limits on memory, and that a skewed log is small. The estimate copies the rules of Stet's allocator, so run test/sizes.sh with each new release of Stet. The limits were tried on four cores.
- So are the refusals' messages and their other details, how a share is shown, and that equal shares are `==`.

The speeds and the examples of size above are only measured.

`stet test` runs the tests in about 15 seconds, and many of them compare answers with a plain count. `stet test --scripts` also runs these scripts in test/, side by side, in about three minutes on four cores:

| Script | What it checks | Seconds alone |
|-|-|-:|
| odd_logs.stet | Logs of 60 shapes, built at once and grown, agree with a plain count. | 10 |
| late_reasons.stet | So do reasons that first come after millions of calls. | 1 |
| office_hours.stet | So does the full log, in 100 periods. It also times two million questions. | 25 |
| full_size.stet | So does a log as long with steady times, in 30 periods. It also times each length of period. | 15 |
| daily_batches.stet | Three years of daily batches give the right answers. | 25 |
| long_periods.stet | A period 50 times as long takes under 10 times as long, at shares down to 0.01%. | 20 |
| growing.stet | The full log answers the same when it's grown, and keeps to the costs in NOTES.md, taking "a few" builds as 5. | 60 |
| sizes.sh | The estimate of size, and the limit on what growing adds, hold for logs of many shapes. | 5 |
| memory_limits.sh | Logs are built and grown under the limits on memory. | 15 |

To run one, use `stet run test/NAME.stet` or `test/NAME.sh` from this folder. The .sh scripts run the programs in measure/. `stet run` doesn't optimize, so to measure speed, use `stet build`.

[DESIGN.md](DESIGN.md) says how the package works, and [NOTES.md](NOTES.md) has its finer rules.

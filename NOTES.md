# Notes

## Rules that must always hold
1. Every reason that's strictly above the share I asked for is in the answer.
2. No other reason is, not even one that's exactly at that share.
3. Each count is the exact number of calls with that reason in my period.
4. If I ask for a smaller share than the index was built for, I'm refused and told the limit. No share from the limit up is refused as too small.
5. My period has the calls from its start up to, but not including, its end, and no others.
6. Asking about three years costs little more than asking about an hour, after any number of additions. Below a share of 1/256, that only has to hold for periods of at least 512 / share calls, and so not at a share of 0.
7. However my calls were split into batches, and however late they came, every answer is the one that a log built at once from them would give.
8. A refused batch changes nothing.
9. In an answer by number, a reason with exactly my number of calls is named, and one with a call fewer isn't.
10. A log hands back exactly the calls that it accepted, none lost, added or changed, however they came.
11. The estimate of a log's or an index's size is never less than what it holds.

## Other rules
- A late call moves the calls that are later than it to later positions in the log's index. No call is dropped as a duplicate.
- On the load that the package is tuned for, against building the whole log at once: adding a minute's calls, some up to an hour late, averages under a hundredth of a build, and a day's under a tenth. A batch that's later than that may cost a few builds, and so may handing the calls back. A grown log's queries average at most five times as long, and it holds at most half as much again. A log that's never added to pays no more than about a tenth for being able to grow.
- What a log holds is what `bytes.memory_size` says of it in a native program. The estimate also allows for its lists' spare room.
- A log can't be saved.
- Reasons with equal counts are listed by their codes, lowest first.
- A period of time may reach beyond the log, and one with no calls has an empty answer. A range of positions has to be within the index.
- If a query has both a share that's too small and a bad period, the share is what's reported.
- A number of zero or less is refused with that number, even if the period is bad too. One that's larger than the period's calls names no reason.
- A positive number is refused as too small only if its period has over 8,192 calls, and the number isn't strictly above the smallest share of them. The refusal has that limit, and the smallest number that the period allows. A shorter period takes any positive number, since reading all of it is cheap.
- For rule 6, a question by number counts as one by the share that the number is of its period's calls.
- Calls that are out of order are refused, with the position of the first, and aren't sorted for the caller. Calls may share a time.
- An index built for a share of 0 can list every reason in a period. No reason is ever above 100%.
- A share is shown as a percentage if four decimal places give it exactly, and otherwise as a fraction.

# Notes

## Rules that must always hold
1. An answer names every reason that's strictly above the share I asked for, or that has at least my number of calls, and no other. So a reason that's exactly at my share isn't named, and one with exactly my number is.
2. Each count is the exact number of calls with that reason in my period, which has the calls from its start up to, but not including, its end, and no others.
3. If I ask for a smaller share than the index was built for, I'm refused and told the limit. No share from the limit up is refused as too small.
4. Asking about three years costs little more than asking about an hour, after any number of additions. Below a share of 1/256, that only has to hold for periods of at least 512 / share calls, and so not at a share of 0. A question by number counts as one by the share that the number is of its period's calls.
5. However my calls were split into batches, and however late they came, every answer is the one that a log built at once from them would give, and the log hands back exactly the calls that it accepted, none lost, added or changed.
6. A refused batch changes nothing.
7. The estimate of a log's or an index's size is never less than what it holds, which is what `bytes.memory_size` says of it in a native program. It also allows for the lists' spare room.

## Other rules
- A late call moves the calls that are later than it to later positions in the log's index.
- On the load that the package is tuned for, against building the whole log at once: adding a minute's calls, some up to an hour late, averages under a hundredth of a build, and a day's under a tenth. A batch that's later than that may cost a few builds, and so may handing the calls back. A grown log's queries average at most five times as long, and it holds at most half as much again.
- A log can't be saved.
- A period of time may reach beyond the log. One with no calls has an empty answer.
- If a query has both a share that's too small and a bad period, the share is what's reported.
- Calls that are out of order are refused, with the position of the first in the list that was given, and aren't sorted for the caller. Calls may share a time. If the two lists also differ in length, that's what's reported.
- A share is shown as a percentage if four decimal places give it exactly, and otherwise as a fraction.

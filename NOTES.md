# Notes

## Open questions about the spec
- **Is a period a span of time, or a range of calls?** The spec speaks of hours and years, but only says that a reason is logged. Both are offered: a `CallLog` is asked by time, and an `Index` by position.
- **What is a reason code?** It's taken to be any 32-bit number. A department whose codes are words has to number them.
- **Does the log grow?** The spec says that the index is built, so it's built once from all the calls, and is neither added to nor saved.
- **Does rule 6 have to hold at tiny shares?** Today it holds from 1/256 up. Below that, a period of under 512 / share calls may be read in full, and at a share of 0 a year can cost a thousand times what an hour does. The alternatives are to refuse such a limit, or to keep lists that may be larger than the log.
- **Is there a limit on memory?** The spec gives none, so speed won. One stretch with many candidates, such as a backlog that's logged in order of reason, can make the whole index several times larger. Giving each segment's ledger rows their own width should contain that, at some cost to each query.

## Rules that must always hold
1. Every reason that's strictly above the share I asked for is in the answer.
2. No other reason is, not even one that's exactly at that share.
3. Each count is the exact number of calls with that reason in my period.
4. If I ask for a smaller share than the index was built for, I'm refused and told the limit. No share from the limit up is refused as too small.
5. My period has the calls from its start up to, but not including, its end, and no others.
6. Asking about three years costs little more than asking about an hour.

## Other rules
- Reasons with equal counts are listed by their codes, lowest first.
- A period of time may reach beyond the log, and one with no calls has an empty answer. A range of positions has to be within the index.
- If a query has both a share that's too small and a bad period, the share is what's reported.
- Calls that are out of order are refused, with the position of the first, and aren't sorted for the caller. Calls may share a time.
- An index built for a share of 0 can list every reason in a period. No reason is ever above 100%.
- A share is shown as a percentage if four decimal places give it exactly, and otherwise as a fraction.

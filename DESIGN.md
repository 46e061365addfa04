# How it works
This page is for someone who is going to change the package. README.md says how to use it and what checks it, and NOTES.md has the rules that it has to keep.

The log is covered by blocks that overlap by half, at sizes that double (src/blocks.stet). Each block lists the few reasons that could be above the smallest share of a period inside it (src/candidates.stet). A query picks one block, reads fewer than 4 / share of its candidates, and counts each one in the compressed log (src/verifying.stet).

- **The compressed log** is in segments of 65,536 calls (src/segments.stet, src/sequence.stet). Each gives a four-bit digit to its 15 most common reasons, which are counted in constant time, and keeps the other calls in a packed row.
- **The ledger** has each candidate's running count at every segment, and at every 1,024 of its rare calls (src/ledger.stet). So a count reads a little at each end of the period, and nothing in between.
- **The times** are in pages of 128 (src/timeline.stet). A small table guesses where a time falls, so that a query asks for nearly all of its memory at once.
- **A short period,** of up to 8,192 calls, has no list (src/search.stet). Its segment's 15 common reasons are counted, and its rare calls are read only if one of those could be above the share.
- **A log that grows** is kept in up to three volumes, each of which has all of the above (src/shelf.stet, src/calendar.stet). A batch is merged with the calls that are later than its first, and written as the newest volume. An older one is written again once as many calls as it holds have been written after it.
- **A period across volumes** takes each one's winners, and counts them in the others (src/across.stet). For that, a grown log has a census, with every reason's running count in each section that has it (src/census.stet).
- **A number** is turned into a share of the period's calls that has the same winners (`for_number` in src/share.stet). A short period needs no list, so there that share may be below the limit.
- **A limit below 1/256** gets further lists, for longer blocks, which only the shares that need them use (src/tiers.stet).

## Where things are
dominant.stet has the public calls, each with its claims. The rest of that module is in src/:

| File | What it has |
|-|-|
| specs.stet | The definitions that the claims use |
| laws.stet | The claims that batches don't matter, and that only one answer is right |
| refusals.stet | What a call can fail with, and the messages |
| answering.stet, ordering.stet | The steps of a query, and the sorting of its answer |
| adding.stet | The steps of an addition |

If you add a field to a record that a log keeps, see src/bytes_per.stet, which has the sizes that the estimate of memory rests on.

To follow the proofs, start at `Volume.find` for a query, and `CallLog.merge` for an addition. Each compressed type has a `ProofOnly` field with what it stands for, such as `Sequence.ids`, and claims that its bytes agree with that. Such fields take no memory, and a parameter like `_log` is read only by claims. Most lemmas are in src/proofs/.

## Words
| Word | What it means here |
|-|-|
| batch | The new calls that a caller adds at once |
| portion | One part of some work that's shared out among the cores |
| stretch | One or more whole segments, which the ledger has a row of totals for |
| section | The calls that the census counts together, usually half a segment |
| subtotal | A reason's running count in the census, at the end of a section |
| mark | The position at which a cell of time starts (src/cells.stet) |

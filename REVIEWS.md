# Reviews

## 2027-01-09, at 95beebb: no bug found
I tried the package from a separate program that imports it with `stet add`.
- **Answers.** 2.2 million questions, by share and by number, by time and by position, matched a plain count or were rightly refused. They went to 1,500 logs of 12 batches each, with limits from 0 to 100%, fractions near 2^63, tied counts, every call at one time, the earliest and latest times, and sizes at the edges of 8,192 and 65,536. Shuffled batches were refused at the first bad position, and changed nothing.
- **Costs.** 25 logs and indexes of 100 million calls were built, grown and asked. They had from one code to a new one for each call, calls grouped by reason, times rounded to days or in the year 9999, and a week-late call in each batch. Nothing panicked, and no build or addition took over 7 s, apart from the log with 100 million codes (33 s). Adding 500,000 calls one at a time took 8 s.
- **The rest.** README's examples and the demo print what it says. Copies of one index that grew on several cores at once stayed apart.

### For the owner to decide
None of these gives a wrong answer, but each could hurt a user.
1. **A question by number is refused when the period gets busy,** which is NOTES.md's open question. A 1% log answered "at least 10,000" for a week of 999,999 calls, and refused the same question after one late call. The ticket wants it answered "whether that week was busy or quiet". The message then reads oddly, since it says "built for shares of 1% or more", and 10,000 is just 1% of that week. At the spec's volume, a 1% log also refuses 10,000 for any month, and 500 for an average day. Only building again from the raw calls lowers the limit, and a log can't give those back.
2. **The first addition can triple a log's memory, with far fewer reasons than README's million.** With 65,536 equally common codes, a 1% log of 100 million calls went from 336 MB to about 1,000 after five hours of added calls. With 10,000 codes, an index for 0.01% went from 361 MB to about 620.
3. **A grown log is slower than README's figures if many reasons are near the share.** With 100 equally common reasons at 1%, three years took 24 µs, against 4 µs for an hour, and 3 µs for three years of an index built at once. With 10,000 at 0.01%, it took 5.5 ms, against 0.35 ms. "At least 3" of 8,192 calls across two volumes took 0.8 ms. These don't keep growing with the period, and NOTES.md's limit of five times is only for the tuned load.
4. **Rule 6 leaves out a share of 0, which README offers as the way to allow every number.** With a million reasons, listing all of them took 0.17 ms for an hour and 0.2 s for three years. If each reason has one run of 40 calls, that limit also makes the log 1,240 MB, where it's 401 at 1%.
5. **A small log's estimate of its size is low,** though NOTES.md says that it covers all that the log holds. It's 975 bytes for README's five calls, which hold 1,824. Two thousand grown logs of 20,000 calls were estimated at 144 MB, and took 166.

### What README calls proved
- It said that a long period is proved to be answered from a list. The claims only rule out one function, `Sequence.search`. In a scratch copy, I made `Census.count_above` count through the whole of its range, and all 680 claims were still proved. README now says that the rest is only tested.
- It said that lateness changes no answer, at any position. A late call goes after others with its time, so a range of positions that splits those can differ. README now says so.

## 2027-01-09, at 8984b44: no bug found
This looked where the review above didn't, again from a separate program.
- **Size.** Five indexes of 537 million to 4.4 billion calls, at the edges of 2^29, 2^31 and 2^32, were built from known runs and then grown. All 300,000 ranges got the right answer, and no build took over 8 s.
- **Other ways to run it.** test/odd_logs.stet, with new seeds, passed on one core, under valgrind and as JavaScript. A program with README's first example passed `stet release`, and printed what README says. Four cores added 6,000 late batches to one shared log while they asked it, and every answer was consistent. A build for ARM couldn't be tried, since this toolchain lacks its runtime.
- **What's only tested.** Every share in millionths is shown exactly, and equal percentages and fractions are `==`. Refusals read rightly at the extremes of `Int` and `Moment`. `OutOfOrder` had the first bad position in 290 builds and batches of 34 million calls, where that was at the edge of a page, a chapter or a round.
- **Costs.** Nine shapes of 100 million calls, such as renumbered, short-lived and colliding codes, and days sorted by code, were built at six limits from 1% to 0, and then grown. No build took over 6 s, and no query's cost grew in step with its period. On grown logs with 20 to 256 equal reasons, at shares down to 1/256, three years took under 3 times as long as a busy hour. Half a year of additions by the minute leaked no memory.

### For the owner to decide
The rules allow each of these, and none gives a wrong answer. They're for the tuned log of 100 million calls, which took 0.4 to 0.7 s to build here.
1. **A batch that's dated in the future slows every later addition, and can't be taken out.** After one day's 90,000 calls were added with the wrong century, adding a minute's calls on time averaged 3.3 ms, where it had been 0.15. In a week of them, 11 took over 0.3 s, where none had. After a month's 2.7 million, it averaged 49 ms, or an eighth of a build, and 37 in one day took over 0.3 s. A single such call did no harm. README doesn't warn of this. The only cure is to build again from the raw calls, which it says that you needn't keep. The same goes for a batch that's sent twice, and so counted twice.
2. **Filling in old history costs a rebuild for each batch, however small.** Adding 100 old days, a day at a time, took 153 s, where one such batch takes 1.5 s. A single call took 74 ms if it was 60 days late, and 530 ms at 70 days. README gives the cost of one late batch, but doesn't advise joining them.
3. **A memory limit has to be three to five times the log's size.** Growing a log from 370 MB to 430 peaked at 1,950. With `STET_MEMORY=1700M`, adding one call that was 90 days late to a shared log ended the process, and 1800M was enough. README does warn of the raw calls' 1,200 MB. It doesn't say that a build also reserves 800 MB, which a limit counts though little of it is used. So the 319 MB log couldn't be built in a task limited to 800 MB, and could in 1,000.

# Notes

There are no open questions.

## Rules that must always hold
1. The pieces that entered a pass equal those passed on, spoiled or still waiting.
2. No paper appears or vanishes between passes: a pass receives what the one before passed on, times its cut.
3. A counter reset never counts as production.
4. A piece, reprinted or not, is finished only after it has been through every pass, in order. Waste is never finished.
5. The scarcest sheet limits the booklets: we never promise one that lacks a sheet, or hold back one that's complete.
6. The least reprint that we ask for covers the shortage, and one sheet fewer wouldn't.
7. Within README.md's limits, interrupting a pass, giving the same log twice, or cutting logs up and overlapping them changes no total, and nor does the order of the logs. Where they don't show the order of their rows, we list a doubt and never guess, except that a stop goes before the start that follows on from it, and a short log that no rule places is taken as cut from another.
8. Every count for the job is in a total or in a doubt, and never in both.
9. One wrong reading, between right ones with no reset, never adds to a machine's count, unless it's a 0 on a stopped machine or as new work starts.
10. Missing pieces are never fed, and so never finished, unless a `found` row has brought them back.
11. Clearing a counter as new work starts gives the same totals as logging that reset, wherever the rows' order is known and is the same both ways.
12. If the piles that are shown as waiting are there, and nothing wastes more than the plan allows, following it fills the order. With just that waste, one fresh sheet fewer wouldn't.
13. Allowances change no count of paper or complete booklets, nor the report's exit code.
14. A pass's pieces, times its `counts_as`, are never more than its counters rose. Doubts give the counter's numbers, and all else is in pieces.
15. If every reading is multiplied by one number, and every pass counts as that number, only the counts in the doubts change, in the report or the plan.
16. A time with no seconds means any moment of that minute, not its start.
17. Paper that an `empty` shows to be lost at a named pass stays missing until it's `found`, whichever log has the row.
18. The logs' names, their order on the command line, and extra copies of them change no total, no plan's numbers and no exit code.

## Other rules
- Names of jobs, sheets, passes and machines match exactly, case included. A log's cells are trimmed, its headings may be in any case or order, and extra columns are ignored. A log in which two columns have the same heading is refused.
- A ticket with an unknown field or a repeated name is refused, and so is a log with any bad row, even another job's.
- Within one file, a machine's times can't go back, though a row with no seconds may come anywhere in its minute. A log that spans the clocks going back needs its times mended first.
- A machine's rows of one time keep their order within a log. The log that has earlier rows for that machine goes first, and the one that has later rows goes last.
- Logs that run side by side may differ in `found` rows, and in `read` rows that name no work. Those go in by the counter, ahead of other rows with the same reading. They can't if that time has a reset, or if new work starts at 0 and one of them could be the old counter's. At a machine's first time, any reading above 0 could be.
- A `found` that names no pass keeps its place among its own log's events of that time, or else the order is unknown.
- Where none of that gives an order, a stop goes before a start if, apart from copies, the rows are just one `stop` or `empty` and one `setup`, `run` or `spoil`. The start has to have the stop's reading or 0, and no log may have both with the start first.
- A short log, which has only one time for a machine, comes under the rules for readings and stops too. Its order is unknown if it has only readings and they can't go in by the counter, as in the minute of another log's `reset`, even if one log was only cut there. So it is if the logs differ only in readings, and one that could be the old counter's would follow a start at 0. Otherwise it goes between the log with earlier rows and the one with later rows.
- A short log is also left as cut where going by the counter would put a cleared counter's reading, which is below the last one before that time, ahead of the old counter's rows. So it is if the counter allows the cut's order, and a log has a `found` that names no pass and no other events of that time.
- Any other order is unknown. Each such row is a doubt, and so is the count after it. If one of them starts, stops or names work, nothing counts until the work is named again and started.
- To work out those doubts' counts, the log with earlier rows goes first and the one with later rows last. Among equals, the old counter's rows go before a cleared one's, and lower readings before higher.
- A row is a sheet's if it names that sheet, if it names nothing and the machine's last work was that sheet, or if the machine was working on that sheet up to it. One whose seconds are ignored for its machine counts as having none for its sheet too.
- If following a minute as if it had no seconds would put one machine's counts, `empty` and `found` rows for a sheet out of order, its own order wins and it keeps its seconds. Other machines' counts come before its steps, except at passes after all of its own, and their `empty` and `found` rows come after.
- The first pass draws on unlimited stock, so nothing ever waits there.
- A pass can use the pieces of a good run at the pass before, even if that run has yet to be read. A run that begins at the very time of a reading supplies it only if it ends then too.
- When two machines count more than one pile held, the one that was read first gets the paper, unless a later pass has already used the other's. A tie goes by name.
- `empty` covers all that's known to have reached the pass by then, even a reprint. Pieces from a run that's read later count as waiting.
- If another machine is on the pass at an `empty`, as many pieces as it counts by its next reading are left waiting, since it may have fed them already.
- `found` takes effect after every count and `empty` of the same time, and does nothing if nothing is missing. One that names no pass does nothing either, if rows of unknown order leave the machine's own pass to a guess.
- A counter that goes back is taken as reset, and counting goes on from the new reading. That's a doubt only if the machine was working on the job, and not if it went to 0 for new work at the very time of its last reading.
- Unless it went to 0 while stopped or as new work started, the rise that next reaches the old reading is a doubt, however much later. So is the last rise before the fall, if the counter fell to no lower than where that began, unless the fall may be from a reset of unknown order.
- A rise that's logged after a reset, but with the same time, is a doubt, since the reading may be from before it. A fall to 0 on a stopped machine, or as new work starts, is a reset here too.
- Counts on a stopped machine are a doubt for the job that it had and the job that the next row names, unless that's a `found` row.
- Only `setup`, `run` and `spoil` start new work. Any other event but `found` that names a different pass ends the run, and the count since the last row is a doubt. Only a `stop` or an `empty` makes the next 0 trusted.
- Counts for a sheet or a pass that isn't on the ticket are doubts. Doubts don't change the exit code.
- A `counts_as` that's `null`, in quotes, written with a point or beyond 64 bits is refused.
- Part of a piece is carried on if the counter's next move is a count at the same pass, and of the same kind: setup waste, good or run waste. That may be after a stop, but not after a reset, even to the same number. The piece is fed in the count that finishes it, so a doubt about its paper includes the part that was carried.
- A part that isn't carried on is a doubt, even where a log ends in mid-run. It's listed at the last row whose rise `counts_as` didn't divide.
- An allowance that's `null` or in quotes is refused, and so is a `setup` with a point or beyond 64 bits. A `percent` goes by its value, so 2.500 is 2.5.
- A pass's waste so far is its exact share of run waste, not rounded to hundredths. It allows nothing for missing paper, or for a pass that hasn't run.
- A plan has one setup for a pass, however many machines or sittings it will take. A machine that's left in a `setup`, or whose work rows of unknown order leave to a guess, saves no setup.
- A plan's numbers are too large if the sets, a sheet's need or a pass's feed is beyond 64 bits. If several sheets have no plan, the first on the ticket is named.
- "Over the allowance" takes what an `allow` leaves out from the waste so far, as the plan does. So with no `percent`, run waste is never over, and with no `setup`, only setups beyond the worst are.
- The "booklets' worth" of a loss or an excess is rounded down, and ties keep the ticket's order. Booklets beyond the order are counted too.

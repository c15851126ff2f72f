# Notes

There are no open questions.

## Rules that must always hold
These go by what the logs show. README.md's limits say where that can differ from what happened.

**Paper**
1. No paper appears or vanishes. A pass receives what the one before passed on, times its cut, and the pieces that entered it equal those passed on, spoiled or still waiting.
2. A piece, reprinted or not, is finished only after it has been through every pass, in order. Waste is never finished.
3. Paper that an `empty` shows to be lost is never fed, and so never finished, until a `found` brings it back. If the `empty` names its pass, that holds whichever log has the row.
4. The scarcest sheet limits the booklets: we never promise one that lacks a sheet, or hold back one that's complete.

**Counters**

5. Every count for the job is in a total or in a doubt, and never in both.
6. A counter reset never counts as production. Clearing a counter as new work starts gives the same totals as logging that reset, wherever the rows' order is known and is the same both ways.
7. One wrong reading, between right ones with no reset, never adds to a machine's count, unless it's a 0 on a stopped machine, or as new work starts.
8. A pass's pieces, times its `counts_as`, are never more than its counters rose. Doubts give the counter's numbers, and all else is in pieces. So if every reading is multiplied by one number, and every pass counts as that number, only the counts in the doubts change, in the report or the plan.

**Logs**

9. The logs' names, their order on the command line, and extra copies of them change no total, no plan's numbers and no exit code. Interrupting a pass, or cutting logs up and overlapping them, changes no total, except as README.md's limits say.
10. Where the logs don't show the order of their rows, we list a doubt and never guess, except that a stop goes before the start that follows on from it, and a short log that no rule places is taken as cut from another.
11. A time with no seconds means any moment of that minute, not its start.

**Reprints and plans**

12. The least reprint that we ask for covers the shortage, and one sheet fewer wouldn't.
13. If the piles that are shown as waiting are there, and nothing wastes more than the plan allows, following it fills the order. With just that waste, one fresh sheet fewer wouldn't.
14. Allowances never affect a count of paper or complete booklets, or the report's exit code.

## Other rules

### Reading tickets and logs
- Names of jobs, sheets, passes and machines match exactly, case included. A log's cells are trimmed, its headings may be in any case or order, and extra columns are ignored.
- A log is refused if two columns have the same heading, or if it has any bad row, even another job's.
- Within one file, a machine's times can't go back, though a row with no seconds may come anywhere in its minute. A log that spans the clocks going back needs its times mended first.
- A ticket with an unknown field or a repeated name is refused. So is a `counts_as` or an allowance that's `null` or in quotes, and a `counts_as` or a `setup` that's written with a point or is beyond 64 bits. A `percent` goes by its value, so 2.500 is 2.5.

### A machine's rows of one time
Rows keep their order within a log. A short log is one that has only this time for the machine. Between logs, the first of these that applies gives the order.

1. If the logs fit together, and no short log adds a row, the one that has earlier rows for the machine goes first, and the one that has later rows goes last.
2. A stop goes before a start if, apart from copies, the rows are just one `stop` or `empty` and one `setup`, `run` or `spoil`. The start has to have the stop's reading or 0, and no log may have both with the start first.
3. A short log is taken as cut, as in 5, where 4 would put a cleared counter's reading ahead of the old counter's rows. A cleared counter's reading is one that's below the last before that time. So it is if the counter allows the cut's order too, and a log has a `found` that names no pass and no other events of that time.
4. Logs may differ in readings, which are `found` rows and `read` rows that name no work. Those go in by the counter, ahead of other rows with the same reading. They can't if that time has a reset, or if new work starts at 0 and one of them could be the old counter's, as any above 0 could at a machine's first time. A `found` that names no pass also has to keep its place among its own log's events.
5. One short log is taken as cut from the others, and goes between the log with earlier rows and the one with later rows. It isn't if it has only readings, as in the minute of another log's `reset`. Nor is it if the logs differ only in readings, and one that could be the old counter's would follow a start at 0.
6. Any other order is unknown. Each such row is a doubt, and so is the count after it. If one of them starts, stops or names work, nothing counts until the work is named again and started. To work out those doubts' counts, the log with earlier rows goes first and the one with later rows last. Among equals, the old counter's rows go before a cleared one's, and lower readings before higher.

### Seconds
- A row is a sheet's if it names that sheet, if it names nothing and the machine's last work was that sheet, or if the machine was working on that sheet up to it. One whose seconds are ignored for its machine counts as having none for its sheet too.
- If following a minute as if it had no seconds would put one machine's counts, `empty` and `found` rows for a sheet out of order, its own order wins and it keeps its seconds. Other machines' counts come before those rows, except at passes after all of its own, and their `empty` and `found` rows come after.

### Counts and doubts
- Only `setup`, `run` and `spoil` start new work. Any other event but `found` that names a different pass ends the run, and the count since the last row is a doubt. That stops the machine only if the event is `stop` or `empty`.
- Counts outside a setup or run are a doubt for the job that the machine had and the job that the next row names, unless that's a `found` row.
- Counts for a sheet or a pass that isn't on the ticket are doubts. An `empty` or a `found` for one does nothing.
- A counter that goes back is taken as reset, and counting goes on from the new reading. The fall itself is a doubt only if the machine was working on the job, and not if it went to 0 for new work at the very time of its last reading.
- A fall to 0 on a stopped machine, or as new work starts, is trusted like a `reset` row. After any other fall, on any job, the rise that next reaches the old reading is a doubt, however much later. So is the last rise before the fall, if the counter fell to no lower than where that began, unless the fall may be from a reset of unknown order.
- A rise that's logged after a reset or a trusted fall, but with the same time, is a doubt, since the reading may be from before it.

### Parts of pieces
- Part of a piece is carried on if the counter's next move is a count at the same pass, and of the same kind: setup waste, good or run waste. That may be after a stop, but not after a reset, even to the same number. The piece is fed in the count that finishes it, so a doubt about its paper includes the part that was carried.
- A part that isn't carried on is a doubt even where a log ends in mid-run. It's listed at the last row whose rise `counts_as` didn't divide.

### Following the paper
- The first pass draws on unlimited stock, so nothing ever waits there.
- A pass can use the pieces of a good run at the pass before, even if that run has yet to be read. A run that begins at the very time of a reading supplies it only if it ends then too.
- When two machines count more than one pile held, the one that was read first gets the paper, unless a later pass has already used the other's. A tie goes by name.
- An `empty` covers a reprint too, if it's known to have reached the pass by then. If another machine is on the pass, as many pieces as it counts by its next reading are left waiting, since it may have fed them already.
- A `found` takes effect after every count and `empty` of the same time, and does nothing if nothing is missing. One that names no pass does nothing either, if rows of unknown order leave the machine's own pass to a guess.

### Plans and the report
- A pass's waste so far is its exact share of run waste, not rounded to hundredths. It allows nothing for missing paper, or for a pass that hasn't run.
- A plan has one setup for a pass, however many machines or sittings it will take. A machine that's left in a `setup`, or whose work rows of unknown order leave to a guess, saves no setup.
- A plan's numbers are too large if the sets, a sheet's need or a pass's feed is beyond 64 bits. If several sheets have no plan, the first on the ticket is named.
- "Over the allowance" takes what an `allow` leaves out from the waste so far, as the plan does. So with no `percent`, run waste is never over, and with no `setup`, only setups beyond the worst are.
- The "booklets' worth" of a loss or an excess is rounded down, and ties keep the ticket's order. Booklets beyond the order are counted too.

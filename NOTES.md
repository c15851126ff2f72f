# Notes

## Open questions
SPEC.md gives no file formats, so README.md's are our own. These guesses need the owner's eye.
- Does every counter count the pieces fed in? We assume so. A cutter that counts strokes, or pieces coming out, needs its log converted first.
- What was fed between a counter's last reading and its reset? The log can't say, so we count nothing and say so. That can ask for a reprint that isn't needed.
- How does the shop know that a pile has gone, and isn't still waiting? Counters can't tell, so we added an `empty` event for the operator to log.
- Was a counter that goes back reset, or misread? We count neither the rise that it undoes nor the one that brings it back, which costs a real but unlogged reset some pieces. A stopped machine's fall to 0 is taken as a reset, so a false 0 there would be credited. So would a jump that never goes back, or that's read rising again before it does. A top speed for each machine would catch most of these, if the ticket gave one.
- Is a log that ends or begins at some time complete up to there? We assume so. If one ends with a reading that was taken after a reset which only the next log has, that reset's jump is credited. We could doubt any reading that has passed the number it's then reset to, but that would doubt some honest logs too.
- Can a pass use paper within the minute that the pass before began its run? We assume not, so an in-line folder that's logged without seconds may have its first few pieces doubted.

## Rules that must always hold
1. The pieces that entered a pass equal those passed on, spoiled or still waiting.
2. No paper appears or vanishes between passes: a pass receives what the one before passed on, times its cut.
3. A counter reset never counts as production.
4. A piece, reprinted or not, is finished only after it has been through every pass, in order. Waste is never finished.
5. The scarcest sheet limits the booklets: we never promise one that lacks a sheet, or hold back one that's complete.
6. The least reprint that we ask for covers the shortage, and one sheet fewer wouldn't.
7. Interrupting a pass, giving the same log twice, or cutting logs up and overlapping them changes no total. Where logs don't show the order of their rows, we list a doubt and never guess.
8. Every count for the job is in a total or in a doubt, and never in both.
9. One wrong reading, between right ones with no reset, never adds to a machine's count, unless it's a 0 on a stopped machine or as new work starts.
10. Missing pieces are never fed, and so never finished, unless a `found` row has brought them back.
11. Clearing a counter as new work starts gives the same totals as logging that reset.

## Other rules
- Names of jobs, sheets, passes and machines match exactly, case included. A log's cells are trimmed, its headings may be in any case or order, and extra columns are ignored. A log in which two columns have the same heading is refused.
- A ticket with an unknown field or a repeated name is refused, and so is a log with any bad row, even another job's.
- Within one file, a machine's times can't go back. A log that spans the clocks going back needs its times mended first.
- A machine's rows of one time keep their order within a log. The log that has earlier rows for that machine goes first, and the one that has later rows goes last. One that has neither goes between them.
- Rows where two logs overlap are taken once, even if the machine really logged them twice at that time.
- Logs that run side by side may differ in `found` rows, and in `read` rows that name no work. Those go in by the counter, ahead of other rows with the same reading, unless that time has a reset, or new work starts at 0 and one of them could be the old counter's. A `found` that names no pass keeps its place among its own log's events, or else the order is unknown.
- Failing those, a stop goes before a start if, apart from copies, the rows are just one `stop` or `empty` and one `setup`, `run` or `spoil`. The start has to have the stop's reading or 0, and no log may have both with the start first.
- Any other order is unknown. Each such row is a doubt, and so is the count after it. If one of them starts, stops or names work, nothing counts until the work is named again and started.
- The first pass draws on unlimited stock, so nothing ever waits there.
- A pass can use the pieces of a good run at the pass before, even if that run has yet to be read. A run that begins at the very time of a reading supplies it only if it ends then too.
- When two machines count more than one pile held, the one that was read first gets the paper, unless a later pass has already used the other's. A tie goes by name.
- `empty` covers all that's known to have reached the pass by then, even a reprint. Pieces from a run that's read later count as waiting.
- If another machine is on the pass at an `empty`, as many pieces as it counts by its next reading are left waiting, since it may have fed them already.
- `found` takes effect after every count and `empty` of the same time, and does nothing if nothing is missing. One that names no pass does nothing either, if rows of unknown order leave the machine's own pass to a guess.
- A counter that goes back is taken as reset, and counting goes on from the new reading. That's a doubt only if the machine was working on the job.
- Unless it went to 0 while stopped or as new work started, the rise that next reaches the old reading is a doubt, however much later. So is the last rise before the fall, if the counter fell to no lower than where that began, unless the fall may be from a reset of unknown order.
- A rise that's logged after a reset, but with the same time, is a doubt, since the reading may be from before it. A stopped machine's fall to 0 is a reset here too.
- Counts on a stopped machine are a doubt for the job that it had and the job that the next row names.
- Only `setup`, `run` and `spoil` start new work. Any other event but `found` that names a different pass stops the machine, and the count since the last row is a doubt.
- Pieces whose count is doubted at a pass are still shown as waiting or missing there.
- Counts for a sheet or a pass that isn't on the ticket are doubts. Doubts don't change the exit code.
- The allowance for waste gives each pass its worst setup in any one sitting, and its share of run waste so far. It allows nothing for missing paper, or for a pass that hasn't run.
- A loss's "booklets' worth" is rounded down. Booklets beyond the order are counted too.

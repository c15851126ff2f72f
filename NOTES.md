# Notes

## Open questions
SPEC.md gives no file formats, so README.md's are our own. These guesses need the owner's eye.
- Does every counter count the pieces fed in? We assume so. A cutter that counts strokes, or pieces coming out, needs its log converted first.
- What was fed between a counter's last reading and its reset? The log can't say, so we count nothing and say so. That can ask for a reprint that isn't needed.
- How does the shop know that a pile has gone, and isn't still waiting? Counters can't tell, so we added an `empty` event for the operator to log.

## Rules that must always hold
1. The pieces that entered a pass equal those passed on, spoiled or still waiting.
2. No paper appears or vanishes between passes: a pass receives what the one before passed on, times its cut.
3. A counter reset never counts as production.
4. A piece, reprinted or not, is finished only after it has been through every pass, in order. Waste is never finished.
5. The scarcest sheet limits the booklets: we never promise one that lacks a sheet, or hold back one that's complete.
6. The least reprint that we ask for covers the shortage, and one sheet fewer wouldn't.
7. Interrupting a pass, or giving the same log twice, changes no total.

// The order in which a sheet's paper is taken to move.

// What happens at one time is taken in this order. So paper that's found can't supply a count of
// the same time, and nor can a run that has only just begun.
pub type Phase = count_ends | runs_out | turns_up | count_begins

// When and where something happened to a sheet's paper.
pub data Slot { time: Moment, phase: Phase, pass: Size }

// Counts that end together go in the order of their passes, so that each can supply the next.
pub fn Slot.order(self) -> (Moment, Int, Size) { (@time, Int(@phase), @pass) }

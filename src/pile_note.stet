// An operator's note that a pass's paper ran out, or turned up.
import ./sequence { Phase, Slot }

pub table Kind | phase: Phase {
  empty        | :runs_out
  found        | :turns_up
}

// A log names the pass by its `Work`, and a sheet knows it by its position.
pub data PileNote<Pass> { machine: Text, kind: Kind, pass: Pass, time: Moment }

pub fn slot_of(note: PileNote<Size>) -> Slot {
  Slot { time: note.time, phase: note.kind.phase, pass: note.pass }
}

// The parts of a pass that was interrupted by a stop or another job, or shared between machines.
import ./machine { Stretch }
import ./pile { Count }

// The pieces of a stretch that had paper.
pub data Supplied { stretch: read Stretch, pieces: Count }

// One machine's unbroken time on a pass.
pub data Sitting { machine: Text, start: Moment, end: Moment, fed: Count, setup_waste: Count }

// `supplied` is all of one pass, with each machine's together and in order.
pub fn join(supplied: [Supplied]) -> List<Sitting> {
  supplied
    .chunks_by(part => (part.stretch.machine[..], part.stretch.sitting))
    .map(sitting_of)
    .sorted_by(sitting => sitting.start)
}

fn sitting_of(supplied: [Supplied]) -> Sitting {
  Sitting {
    machine: supplied[0].stretch.machine,
    start: supplied[0].stretch.start,
    end: supplied[supplied.size - 1].stretch.end,
    fed: supplied.sum(part => part.pieces),
    setup_waste: supplied.sum(part => if part.stretch.outcome == :setup_waste {
      part.pieces
    } else {
      0
    }),
  }
}

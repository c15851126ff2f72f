// The parts of a pass that was interrupted by a stop or another job, or shared between machines.
import ./machine { Stretch }
import ./pile { Count }

// One machine's unbroken time on a pass.
pub data Sitting { machine: Text, start: Moment, end: Moment, fed: Count, setup_waste: Count }

// `stretches` are those of one pass, with each machine's together and in order.
pub fn join(stretches: [Stretch]) -> List<Sitting> {
  stretches
    .chunks_by(stretch => (stretch.machine[..], stretch.sitting))
    .map(sitting_of)
    .sorted_by(sitting => sitting.start)
}

fn sitting_of(stretches: [Stretch]) -> Sitting {
  Sitting {
    machine: stretches[0].machine,
    start: stretches[0].start,
    end: stretches[stretches.size - 1].end,
    fed: stretches.sum(stretch => stretch.count),
    setup_waste: stretches.sum(stretch => if stretch.outcome == :setup_waste {
      stretch.count
    } else {
      0
    }),
  }
}

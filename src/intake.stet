// Turns what the counters rose for a sheet into whole pieces.
part proofs/intake

import ./counter_log { Work }
import ./doubt { Doubt, Reason }
import ./machine { Stretch }
import ./pile { Count, Outcome }
import ./ticket { Name, Sheet }

// The whole pieces that a stretch fed to one of the sheet's passes.
pub data Batch { stretch: read Stretch, pass: Size, pieces: Count }

// There's a batch for each of the sheet's stretches, and a doubt for each unfinished piece.
pub data Intake { batches: List<Batch> = [], doubts: List<Doubt> = [] }

// A counter may be read part way through a piece, so what's left over goes to the stretch that
// takes it up, or else is doubted.
pub fn divide(sheet: Sheet, stretches: [Stretch], job: Name) -> Intake {
  proved require sheet.has_distinct_names()
  proved require every stretch in stretches { stretch.work.job == job }
  claim result.count(sheet) == counted_for(sheet, stretches)
  claim result.draws_on(sheet, stretches, job, none, 0)

  // No whole piece is doubted, and nothing is if the counters only ever showed whole pieces.
  claim every doubt in result.doubts { is_under_a_piece(sheet, doubt) }
  claim if are_all_even(sheet, stretches) { result.doubts.is_empty() }

  var taken = Intake {}, left_over: Count = 0
  var last_uneven: Size = 0  // the last stretch that didn't count a whole number of pieces
  for at, stretch in stretches {
    invariant left_over == 0 or (stretches.get(at) is some(next) and is_for(sheet, next.work))
    invariant taken.count(sheet) + left_over == counted_for(sheet, stretches[..at])
    invariant taken.draws_on(sheet, stretches[..at], job, stretches.get(at), left_over)
    invariant if are_all_even(sheet, stretches) { left_over == 0 and taken.doubts.is_empty() }

    pass = stretch.work.pass_of(sheet) else continue
    counts_as = sheet.passes[pass].counts_as
    taken.batches.push(Batch { stretch, pass, pieces: (left_over + stretch.rise) / counts_as })
    left_over = (left_over + stretch.rise) % counts_as

    if stretch.rise % counts_as > 0 { last_uneven = at }
    if left_over > 0 and not (stretches.get(at + 1) is some(next) and next.takes_up(stretch)) {
      reason = Reason.part_of_a_piece(stretch.work, left_over)
      taken.doubts.push(stretches[last_uneven].doubted(reason))
      left_over = 0
    }
  }

  taken
}

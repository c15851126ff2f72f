// The terms that the claims on dividing use.
part of intake

pub spec fn pieces_at(batches: [Batch], pass: Int, outcome: Outcome) -> Int {
  batches.sum(batch => if batch.pass == pass and batch.stretch.outcome == outcome {
    batch.pieces
  } else {
    0
  })
}

// The pieces of these batches, as the counters showed them.
pub spec fn count_of(sheet: Sheet, batches: [Batch]) -> Int {
  batches.sum(batch => batch.pieces * (sheet.passes.get(batch.pass)?.counts_as else 0))
}

pub spec fn Intake.count(self, sheet: Sheet) -> Int {
  count_of(sheet, @batches) + @doubts.sum(doubt => doubt.count())
}

// Each pass's batches, with what's `carried` on to the `next` stretch, are no more than its
// stretches counted, and are all of that if there's no doubt.
pub spec fn Intake.draws_on(
  self,
  sheet: Sheet,
  stretches: [Stretch],
  job: Name,
  next: Stretch?,
  carried: Int,
) -> Bool {
  every at, pass in sheet.passes {
    work = Work { job, sheet: sheet.name, pass: pass.name }
    every outcome: Outcome {
      is_next = next is some(stretch) and stretch.work == work and stretch.outcome == outcome
      count = pieces_at(@batches, at, outcome) * pass.counts_as + if is_next { carried } else { 0 }
      credited = machine.credited(stretches, work, outcome)
      count <= credited and (@doubts.size > 0 or count == credited)
    }
  }
}

spec fn is_under_a_piece(sheet: Sheet, doubt: Doubt) -> Bool {
  doubt.reason is :part_of_a_piece(work, count)
    and sheet.passes.any(pass => pass.name == work.pass and 0 < count < pass.counts_as)
}

spec fn are_all_even(sheet: Sheet, stretches: [Stretch]) -> Bool {
  every stretch in stretches {
    every pass in sheet.passes {
      stretch.work.sheet != sheet.name
        or stretch.work.pass != pass.name
        or stretch.rise % pass.counts_as == 0
    }
  }
}

pub spec fn is_for(sheet: Sheet, work: Work) -> Bool {
  work.sheet == sheet.name and sheet.passes.any(pass => pass.name == work.pass)
}

pub spec fn counted_for(sheet: Sheet, stretches: [Stretch]) -> Int {
  stretches.sum(stretch => if is_for(sheet, stretch.work) { stretch.rise } else { 0 })
}

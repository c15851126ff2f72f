// Follows the counts from each machine's activity into the sheets' accounts.
part of job

// What machine.activity claims of one machine holds of them all together.
spec fn is_activity_of(all: Activity, machines: [List<Row>], job: Name) -> Bool {
  machines.sum(rows => logged.total_on_job(rows, rows.size, job)) <= all.accounted_for()
    and all.accounted_for() <= machines.sum(rows => logged.total(rows, rows.size))
    and (every stretch in all.stretches { stretch.work.job == job })
    and every work: Work, outcome: Outcome {
      credited = machine.credited(all.stretches, work, outcome)
      credited <= soundly_counted(machines, work, outcome)
        and (all.doubts.size > 0 or work.job != job or credited == counted(machines, work, outcome))
    }
}

// Each pile has fed no more than its stretches counted, and all of that if `is_whole`.
spec fn Account.draws_on(self, stretches: [Stretch], job: Name, is_whole: Bool) -> Bool {
  every at, pass in @sheet.passes {
    work = Work { job, sheet: @sheet.name, pass: pass.name }
    @route.piles.get(at) is some(pile) and every outcome: Outcome {
      credited = machine.credited(stretches, work, outcome)
      pile.fed(outcome) <= credited and (not is_whole or pile.fed(outcome) == credited)
    }
  }
}

spec fn is_for(sheet: Sheet, work: Work) -> Bool {
  work.sheet == sheet.name and sheet.passes.any(pass => pass.name == work.pass)
}

spec fn counted_for(sheet: Sheet, stretches: [Stretch]) -> Int {
  stretches.sum(stretch => if is_for(sheet, stretch.work) { stretch.count } else { 0 })
}

spec fn counted_on(sheets: [Sheet], stretches: [Stretch]) -> Int {
  stretches.sum(stretch => if sheets.any(sheet => is_for(sheet, stretch.work)) {
    stretch.count
  } else {
    0
  })
}

// No stretch is for two sheets.
proof fn one_more_sheet(sheets: [Sheet], done: Int, stretches: [Stretch]) {
  require 0 <= done < sheets.size
  require every earlier in 0..done { sheets[earlier].name != sheets[done].name }
  claim counted_on(sheets[..done + 1], stretches)
    == counted_on(sheets[..done], stretches) + counted_for(sheets[done], stretches)
  decreases stretches.size

  if stretches.size > 0 {
    one_more_sheet(sheets, done, stretches[..stretches.size - 1])
  }
}

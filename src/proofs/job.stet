// Follows the counts from each machine's activity into the sheets' accounts.
part of job

// What machine.activity claims of one machine holds of them all together.
spec fn is_activity_of(all: Activity, machines: [List<Row>], job: Name) -> Bool {
  machines.sum(rows => logged.total_on_job(rows, rows.size, job)) <= all.accounted_for()
    and all.accounted_for() <= machines.sum(rows => logged.total(rows, rows.size))
    and (every stretch in all.stretches { stretch.work.job == job })
    and every work: Work, outcome: Outcome {
      credited = machine.credited(all.stretches, work, outcome)
      credited <= soundly_counted(machines, work, outcome)
        and (all.doubts.size > 0 or work.job != job or credited == counted(machines, work, outcome))
    }
}

// Each pile has fed no more than its stretches counted, and all of that if `is_whole`.
spec fn Account.draws_on(self, stretches: [Stretch], job: Name, is_whole: Bool) -> Bool {
  every at, pass in @sheet.passes {
    work = Work { job, sheet: @sheet.name, pass: pass.name }
    @route.piles.get(at) is some(pile) and every outcome: Outcome {
      credited = machine.credited(stretches, work, outcome)
      count = pile.fed(outcome) * pass.counts_as
      count <= credited and (not is_whole or count == credited)
    }
  }
}

// The unmatched pieces of these feeds, as the counters showed them.
spec fn count_of(sheet: Sheet, feeds: [Feed]) -> Int {
  feeds.sum(feed => feed.unmatched * counts_as_at(sheet, feed.pass))
}

proof fn feeds_count_the_batches(sheet: Sheet, feeds: [Feed], batches: [Batch]) {
  require feeds.size == batches.size and every at, batch in batches {
    feeds[at].pass == batch.pass
      and feeds[at].outcome == batch.stretch.outcome
      and feeds[at].unmatched == batch.pieces
  }

  claim count_of(sheet, feeds) == intake.count_of(sheet, batches)
  claim every pass: Int, outcome: Outcome {
    tracing.counted(feeds, pass, outcome) == intake.pieces_at(batches, pass, outcome)
  }

  decreases feeds.size

  if feeds.size > 0 {
    feeds_count_the_batches(sheet, feeds[..feeds.size - 1], batches[..feeds.size - 1])
  }
}

spec fn count_before(sheet: Sheet, feeds: [Feed], end: Int) -> Int {
  feeds.sum(feed => if feed.pass < end {
    feed.unmatched * counts_as_at(sheet, feed.pass)
  } else {
    0
  })
}

// Adding up by pass gives what adding up by feed does. `left` is what the piles didn't take.
proof fn fed_is_counted(account: Account, feeds: [Feed], left: [Feed], end: Int) {
  require 0 <= end <= account.route.piles.size
  require every pass, pile in account.route.piles {
    every outcome: Outcome {
      pile.fed(outcome) + tracing.counted(left, pass, outcome)
        == tracing.counted(feeds, pass, outcome)
    }
  }

  claim account.count_before(end) + count_before(account.sheet, left, end)
    == count_before(account.sheet, feeds, end)
  decreases end

  if end > 0 {
    fed_is_counted(account, feeds, left, end - 1)
    one_more_pass(account.sheet, feeds, end - 1)
    one_more_pass(account.sheet, left, end - 1)
  }
}

proof fn one_more_pass(sheet: Sheet, feeds: [Feed], pass: Int) {
  claim count_before(sheet, feeds, pass + 1)
    == count_before(sheet, feeds, pass) + counts_as_at(sheet, pass) * (
      tracing.counted(feeds, pass, :setup_waste) + tracing.counted(feeds, pass, :run_waste)
        + tracing.counted(feeds, pass, :good)
    )
  decreases feeds.size

  if feeds.size > 0 { one_more_pass(sheet, feeds[..feeds.size - 1], pass) }
}

spec fn counted_on(sheets: [Sheet], stretches: [Stretch]) -> Int {
  stretches.sum(stretch => if sheets.any(sheet => is_for(sheet, stretch.work)) {
    stretch.rise
  } else {
    0
  })
}

// No stretch is for two sheets.
proof fn one_more_sheet(sheets: [Sheet], done: Int, stretches: [Stretch]) {
  require 0 <= done < sheets.size
  require every earlier in 0..done { sheets[earlier].name != sheets[done].name }
  claim counted_on(sheets[..done + 1], stretches)
    == counted_on(sheets[..done], stretches) + counted_for(sheets[done], stretches)
  decreases stretches.size

  if stretches.size > 0 {
    one_more_sheet(sheets, done, stretches[..stretches.size - 1])
  }
}

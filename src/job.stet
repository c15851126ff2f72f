// Rebuilds a job from its ticket and the machines' logs.
part proofs/job

import ./counter_log { Row, Work }
import ./doubt { Doubt }
import ./history
import ./intake { Batch, counted_for, is_for }
import ./logged
import ./machine { Activity, Stretch }
import ./pile { Outcome }
import ./pile_note { PileNote }
import ./route { Route }
import ./sittings { Sitting, Supplied }
import ./ticket { Name, Sheet, Ticket, pieces_per_sheet }
import ./timing { Timing }
import ./tracing { Feed }

// What became of one of the ticket's sheets. `sittings` has a list for each pass, and
// `is_running` says of each whether the logs leave a machine in a `run` or `spoil` there.
pub data Account {
  sheet: Sheet,
  route: Route,
  sittings: List<List<Sitting>>,
  is_running: List<Bool>,
}

pub data Job { ticket: Ticket, accounts: List<Account>, doubts: List<Doubt> }

pub data TooManyPieces { sheet: Text }

// There's an account for each of the ticket's sheets, with a pile for each pass and its cut.
pub spec fn Job.follows_ticket(self) -> Bool {
  @accounts.size == @ticket.sheets.size
    and every at, account in @accounts { account.is_of(@ticket.sheets[at]) }
}

pub spec fn Account.is_of(self, sheet: Sheet) -> Bool {
  @sheet == sheet
    and @route.piles.size == sheet.passes.size
    and every at, pass in sheet.passes { @route.piles[at].cuts_into == pass.cuts_into }
}

// All that the passes have fed, as their counters would show it.
pub spec fn Account.count(self) -> Int { @count_before(@sheet.passes.size) }

spec fn Account.count_before(self, end: Int) -> Int {
  range_list(0, end).sum(at => if @route.piles.get(at) is some(pile) {
    (pile.setup_waste + pile.run_waste + pile.passed_on) * counts_as_at(@sheet, at)
  } else {
    0
  })
}

spec fn counts_as_at(sheet: Sheet, pass: Int) -> Int { sheet.passes.get(pass)?.counts_as else 0 }

// Every count for the job is in a total or in a doubt, and no jump to a reset is in either.
pub spec fn Job.accounts_for(self, machines: [List<Row>]) -> Bool {
  count = @accounts.sum(account => account.count()) + @doubts.sum(doubt => doubt.count())
  machines.sum(rows => logged.total_on_job(rows, rows.size, @ticket.job))
    <= count
    <= machines.sum(rows => logged.total(rows, rows.size))
}

// A pass's good pieces, setup waste and run waste, times what a piece counts as, are no more than
// was soundly counted for each. If there's no doubt, they're all that was counted.
pub spec fn Job.credits_rightly(self, machines: [List<Row>]) -> Bool {
  every account in @accounts {
    every at, pass in account.sheet.passes {
      work = Work { job: @ticket.job, sheet: account.sheet.name, pass: pass.name }
      account.route.piles.get(at) is some(pile) and every outcome: Outcome {
        count = pile.fed(outcome) * pass.counts_as
        count <= soundly_counted(machines, work, outcome)
          and (@doubts.size > 0 or count == counted(machines, work, outcome))
      }
    }
  }
}

pub spec fn counted(machines: [List<Row>], work: Work, outcome: Outcome) -> Int {
  machines.sum(rows => logged.total_for(rows, rows.size, work, outcome))
}

pub spec fn soundly_counted(machines: [List<Row>], work: Work, outcome: Outcome) -> Int {
  machines.sum(rows => logged.sound_total_for(rows, rows.size, work, outcome))
}

pub fn rebuild(ticket: Ticket, take logs: List<List<Row>>) -> Job {
  proved require ticket.has_distinct_names()
  claim if succeeds { result.ticket == ticket and result.follows_ticket() }
  claim if succeeds and history.of_each_machine(old logs) returns machines {
    result.accounts_for(machines) and result.credits_rightly(machines)
  }

  from_histories(ticket, history.of_each_machine(logs))
}

fn from_histories(ticket: Ticket, take machines: List<List<Row>>) -> Job {
  proved require ticket.has_distinct_names()
  claim if succeeds { result.ticket == ticket and result.follows_ticket() }
  claim if succeeds { result.accounts_for(old machines) }
  claim if succeeds { result.credits_rightly(old machines) }

  rough = timing.rough_by_sheet(machines, ticket.job)
  all = activity_of(machines, ticket.job)
  var accounts = List<Account>(), doubts = all.doubts + not_on_ticket(ticket, all.stretches)
  for done, sheet in ticket.sheets {
    invariant accounts.size == done and doubts.size >= all.doubts.size
    invariant every account in accounts {
      account.draws_on(all.stretches, ticket.job, doubts.size == 0)
    }

    invariant accounts.sum(account => account.count()) + doubts.sum(doubt => doubt.count())
      == all.accounted_for()
        - counted_on(ticket.sheets, all.stretches)
        + counted_on(ticket.sheets[..done], all.stretches)

    (account, unmatched) = account_for(sheet, all, ticket.job, rough)
    proof one_more_sheet(ticket.sheets, done, all.stretches)
    accounts.push(account)
    doubts += unmatched
  }

  doubts.sort_by(doubt => (doubt.place.file[..], doubt.place.line))
  Job { ticket, accounts, doubts }
}

// Takes the rows, so that each machine's are freed as soon as they've been read.
fn activity_of(take machines: List<List<Row>>, job: Name) -> Activity {
  claim is_activity_of(result, old machines, job)

  var all = Activity {}
  for done, rows in take machines {
    invariant is_activity_of(all, (old machines)[..done], job)

    own = machine.activity(rows, job)
    all.stretches += own.stretches
    all.notes += own.notes
    all.doubts += own.doubts
    all.left_running += own.left_running
  }

  all
}

fn not_on_ticket(ticket: Ticket, stretches: [Stretch]) -> List<Doubt> {
  claim result.sum(doubt => doubt.count())
    == stretches.sum(stretch => stretch.rise) - counted_on(ticket.sheets, stretches)

  var doubts = List<Doubt>()
  for done, stretch in stretches {
    invariant doubts.sum(doubt => doubt.count())
      == stretches[..done].sum(stretch => stretch.rise)
        - counted_on(ticket.sheets, stretches[..done])

    if ticket.sheets.all(sheet => stretch.work.pass_of(sheet) is none) {
      doubts.push(stretch.doubted(:not_on_ticket(stretch.work, stretch.rise)))
    }
  }

  doubts
}

// Also returns a doubt for each count that made no whole piece, or had no paper.
fn account_for(
  sheet: Sheet,
  activity: Activity,
  job: Name,
  rough: Map<Text, Set<Moment>>,
) -> (Account, List<Doubt>) {
  proved require sheet.has_distinct_names()
  proved require every stretch in activity.stretches { stretch.work.job == job }
  claim if succeeds { result.0.is_of(sheet) }
  claim if succeeds {
    result.0.draws_on(activity.stretches, job, result.1.size == 0)
  }

  claim if succeeds {
    result.0.count() + result.1.sum(doubt => doubt.count())
      == counted_for(sheet, activity.stretches)
  }

  taken = intake.divide(sheet, activity.stretches, job)
  if largest_total(sheet, taken.batches) is none { fail TooManyPieces { sheet: sheet.name } }

  notes = notes_on(sheet, activity.notes)
  times = Timing(rough.get(sheet.name) else Set(), taken.batches, notes)
  feeds = taken.batches.map(batch => times.feed_of(batch))
  proof feeds_count_the_batches(sheet, feeds, taken.batches)
  traced = tracing.follow(sheet.passes.map(pass => pass.cuts_into), feeds, times.moved(notes))
  unsupplied = lacking_paper(sheet, taken.batches, traced.feeds)
  spec unfed = traced.feeds
  account = Account {
    sheet,
    sittings: sittings_of(sheet, taken.batches, traced.feeds),
    route: traced.route,
    is_running: sheet.passes.map(pass => activity.left_running.has(Work {
      job,
      sheet: sheet.name,
      pass: pass.name,
    })),
  }

  proof fed_is_counted(account, feeds, unfed, sheet.passes.size)
  (account, unsupplied + taken.doubts)
}

// `left` has what the replay left of each batch.
fn lacking_paper(sheet: Sheet, batches: [Batch], left: [Feed]) -> List<Doubt> {
  claim result.sum(doubt => doubt.count()) == count_of(sheet, left)
  claim if result.is_empty() {
    every feed in left { feed.unmatched == 0 }
  }

  var doubts = List<Doubt>()
  for at, feed in left {
    invariant doubts.sum(doubt => doubt.count()) == count_of(sheet, left[..at])

    if feed.unmatched == 0 { continue }
    stretch = batches[at].stretch
    count = feed.unmatched * sheet.passes[feed.pass].counts_as
    doubts.push(stretch.doubted(:no_paper(stretch.work, count)))
  }

  doubts
}

// A sitting leaves out the pieces that had no paper, as its pass does.
fn sittings_of(sheet: Sheet, batches: [Batch], left: [Feed]) -> List<List<Sitting>> {
  var by_pass = List.filled(sheet.passes.size, List<Supplied>())
  for at, batch in batches {
    pieces = batch.pieces - left[at].unmatched
    by_pass[batch.pass].push(Supplied { stretch: batch.stretch, pieces })
  }

  by_pass.map(own => sittings.join(own))
}

fn notes_on(sheet: Sheet, notes: [PileNote<Work>]) -> List<PileNote<Size>> {
  notes.filter_map(note => {
    PileNote { machine, kind, pass, time } = note
    some(PileNote { machine, kind, pass: try pass.pass_of(sheet), time })
  })
}

// A bound on every total that can come of these pieces, or none if it's too large for an Int.
fn largest_total(sheet: Sheet, batches: [Batch]) -> Int? {
  var total = 0
  for batch in batches { total = try total.checked_add(batch.pieces) }
  total.checked_mul(try pieces_per_sheet(sheet))
}

// Rebuilds a job from its ticket and the machines' logs.
part proofs/job

import ./counter_log { Row, Work }
import ./doubt { Doubt, Reason }
import ./history
import ./logged
import ./machine { Activity, Stretch }
import ./pile { Count, Outcome }
import ./pile_note { PileNote }
import ./route { Route }
import ./sequence { Slot }
import ./sittings { Sitting }
import ./ticket { Name, Sheet, Ticket, pieces_per_sheet }
import ./timing { Timing }
import ./tracing { Feed }

// What became of one of the ticket's sheets. `sittings` has a list for each pass, and
// `is_running` says of each whether the logs leave a machine in a `run` or `spoil` there.
pub data Account {
  sheet: Sheet,
  route: Route,
  sittings: List<List<Sitting>>,
  is_running: List<Bool>,
}

pub data Job { ticket: Ticket, accounts: List<Account>, doubts: List<Doubt> }

pub data TooManyPieces { sheet: Text }

// There's an account for each of the ticket's sheets, with a pile for each pass and its cut.
pub spec fn Job.follows_ticket(self) -> Bool {
  @accounts.size == @ticket.sheets.size
    and every at, account in @accounts { account.is_of(@ticket.sheets[at]) }
}

pub spec fn Account.is_of(self, sheet: Sheet) -> Bool {
  @sheet == sheet
    and @route.piles.size == sheet.passes.size
    and every at, pass in sheet.passes { @route.piles[at].cuts_into == pass.cuts_into }
}

// All that the passes have fed, as their counters would show it.
pub spec fn Account.count(self) -> Int { @count_before(@sheet.passes.size) }

spec fn Account.count_before(self, end: Int) -> Int {
  range_list(0, end).sum(at => if @route.piles.get(at) is some(pile) {
    (pile.setup_waste + pile.run_waste + pile.passed_on) * counts_as_at(@sheet, at)
  } else {
    0
  })
}

spec fn counts_as_at(sheet: Sheet, pass: Int) -> Int { sheet.passes.get(pass)?.counts_as else 0 }

// Every count for the job is in a total or in a doubt, and no jump to a reset is in either.
pub spec fn Job.accounts_for(self, machines: [List<Row>]) -> Bool {
  count = @accounts.sum(account => account.count()) + @doubts.sum(doubt => doubt.count())
  machines.sum(rows => logged.total_on_job(rows, rows.size, @ticket.job))
    <= count
    <= machines.sum(rows => logged.total(rows, rows.size))
}

// A pass's good pieces, setup waste and run waste, times what a piece counts as, are no more than
// was soundly counted for each. If there's no doubt, they're all that was counted.
pub spec fn Job.credits_rightly(self, machines: [List<Row>]) -> Bool {
  every account in @accounts {
    every at, pass in account.sheet.passes {
      work = Work { job: @ticket.job, sheet: account.sheet.name, pass: pass.name }
      account.route.piles.get(at) is some(pile) and every outcome: Outcome {
        count = pile.fed(outcome) * pass.counts_as
        count <= soundly_counted(machines, work, outcome)
          and (@doubts.size > 0 or count == counted(machines, work, outcome))
      }
    }
  }
}

pub spec fn counted(machines: [List<Row>], work: Work, outcome: Outcome) -> Int {
  machines.sum(rows => logged.total_for(rows, rows.size, work, outcome))
}

pub spec fn soundly_counted(machines: [List<Row>], work: Work, outcome: Outcome) -> Int {
  machines.sum(rows => logged.sound_total_for(rows, rows.size, work, outcome))
}

pub fn rebuild(ticket: Ticket, take logs: List<List<Row>>) -> Job {
  proved require ticket.has_distinct_names()
  claim if succeeds { result.ticket == ticket and result.follows_ticket() }
  claim if succeeds and history.of_each_machine(old logs) returns machines {
    result.accounts_for(machines) and result.credits_rightly(machines)
  }

  from_histories(ticket, history.of_each_machine(logs))
}

fn from_histories(ticket: Ticket, take machines: List<List<Row>>) -> Job {
  proved require ticket.has_distinct_names()
  claim if succeeds { result.ticket == ticket and result.follows_ticket() }
  claim if succeeds { result.accounts_for(old machines) }
  claim if succeeds { result.credits_rightly(old machines) }

  rough = rough_minutes(machines, ticket.job)
  all = activity_of(machines, ticket.job)
  var accounts = List<Account>(), doubts = all.doubts + not_on_ticket(ticket, all.stretches)
  for done, sheet in ticket.sheets {
    invariant accounts.size == done and doubts.size >= all.doubts.size
    invariant every account in accounts {
      account.draws_on(all.stretches, ticket.job, doubts.size == 0)
    }

    invariant accounts.sum(account => account.count()) + doubts.sum(doubt => doubt.count())
      == all.accounted_for()
        - counted_on(ticket.sheets, all.stretches)
        + counted_on(ticket.sheets[..done], all.stretches)

    (account, unmatched) = account_for(sheet, all, ticket.job, timing_of(sheet, all, rough))
    proof one_more_sheet(ticket.sheets, done, all.stretches)
    accounts.push(account)
    doubts += unmatched
  }

  doubts.sort_by(doubt => (doubt.place.file[..], doubt.place.line))
  Job { ticket, accounts, doubts }
}

// For each sheet, the minutes in which it has a row with no seconds. They only matter if some row
// has seconds.
fn rough_minutes(machines: [List<Row>], job: Name) -> Map<Text, Set<Moment>> {
  var by_sheet = Map<Text, Set<Moment>>()
  if machines.any(rows => rows.any(row => row.has_seconds)) {
    for rows in machines { machine.add_rough_minutes(edit by_sheet, rows, job) }
  }

  by_sheet
}

fn timing_of(sheet: Sheet, activity: Activity, rough: Map<Text, Set<Moment>>) -> Timing {
  minutes = rough.get(sheet.name) else return Timing(Set(), [])
  counts = activity.stretches.filter_map(stretch => {
    some((stretch.machine[..], end_slot(stretch, try find_pass(sheet, stretch.work))))
  })

  notes = notes_on(sheet, activity.notes)
  Timing(minutes, counts + notes.map(note => (note.machine[..], pile_note.slot_of(note))))
}

fn end_slot(stretch: Stretch, pass: Size) -> Slot {
  Slot { time: stretch.end, phase: :count_ends, pass }
}

// Takes the rows, so that each machine's are freed as soon as they've been read.
fn activity_of(take machines: List<List<Row>>, job: Name) -> Activity {
  claim is_activity_of(result, old machines, job)

  var all = Activity {}
  for done, rows in take machines {
    invariant is_activity_of(all, (old machines)[..done], job)

    own = machine.activity(rows, job)
    all.stretches += own.stretches
    all.notes += own.notes
    all.doubts += own.doubts
    all.left_running += own.left_running
  }

  all
}

fn not_on_ticket(ticket: Ticket, stretches: [Stretch]) -> List<Doubt> {
  claim result.sum(doubt => doubt.count())
    == stretches.sum(stretch => stretch.count) - counted_on(ticket.sheets, stretches)

  var doubts = List<Doubt>()
  for done, stretch in stretches {
    invariant doubts.sum(doubt => doubt.count())
      == stretches[..done].sum(stretch => stretch.count)
        - counted_on(ticket.sheets, stretches[..done])

    if ticket.sheets.all(sheet => find_pass(sheet, stretch.work) is none) {
      doubts.push(doubt_about(stretch, :not_on_ticket(stretch.work, stretch.count)))
    }
  }

  doubts
}

// What the machines fed to a sheet's passes. Here the stretches count pieces, and each has a feed.
data Intake { stretches: List<Stretch> = [], feeds: List<Feed> = [], doubts: List<Doubt> = [] }

// Turns the counts for a sheet into whole pieces. A counter may be read part way through a piece,
// so what's left over goes to the stretch that takes it up, or else is doubted.
fn intake(sheet: Sheet, stretches: [Stretch], job: Name, times: Timing) -> Intake {
  proved require sheet.has_distinct_names()
  proved require every stretch in stretches { stretch.work.job == job }
  claim result.feeds.size == result.stretches.size
  claim result.count(sheet) == counted_for(sheet, stretches)
  claim result.draws_on(sheet, stretches, job, none, 0)

  // No whole piece is doubted, and nothing is if the counters only ever showed whole pieces.
  claim every doubt in result.doubts { is_under_a_piece(sheet, doubt) }
  claim if are_all_even(sheet, stretches) { result.doubts.is_empty() }

  var taken = Intake {}, left_over: Count = 0
  var last_uneven: Size = 0  // the last stretch that didn't count a whole number of pieces
  for at, stretch in stretches {
    invariant left_over == 0 or (stretches.get(at) is some(next) and is_for(sheet, next.work))
    invariant taken.count(sheet) + left_over == counted_for(sheet, stretches[..at])
    invariant taken.draws_on(sheet, stretches[..at], job, stretches.get(at), left_over)
    invariant if are_all_even(sheet, stretches) { left_over == 0 and taken.doubts.is_empty() }

    pass = find_pass(sheet, stretch.work) else continue
    Stretch { outcome, count, .. } = stretch
    end = times.time_of(stretch.machine, end_slot(stretch, pass))
    start = times.start_of(stretch.start, end)
    counts_as = sheet.passes[pass].counts_as
    pieces = (left_over + count) / counts_as
    left_over = (left_over + count) % counts_as
    taken.feeds.push(Feed { pass, outcome, unmatched: pieces, start, end })
    taken.stretches.push(Stretch { ..stretch, count: pieces })

    if count % counts_as > 0 { last_uneven = at }
    if left_over > 0 and not (stretches.get(at + 1) is some(next) and next.takes_up(stretch)) {
      reason = Reason.part_of_a_piece(stretch.work, left_over)
      taken.doubts.push(doubt_about(stretches[last_uneven], reason))
      left_over = 0
    }
  }

  taken
}

// Also returns a doubt for each count that made no whole piece, or had no paper.
fn account_for(
  sheet: Sheet,
  activity: Activity,
  job: Name,
  times: Timing,
) -> (Account, List<Doubt>) {
  proved require sheet.has_distinct_names()
  proved require every stretch in activity.stretches { stretch.work.job == job }
  claim if succeeds { result.0.is_of(sheet) }
  claim if succeeds {
    result.0.draws_on(activity.stretches, job, result.1.size == 0)
  }

  claim if succeeds {
    result.0.count() + result.1.sum(doubt => doubt.count())
      == counted_for(sheet, activity.stretches)
  }

  var Intake { stretches, feeds, doubts: left_over } = intake(sheet, activity.stretches, job, times)
  if largest_total(sheet, stretches) is none { fail TooManyPieces { sheet: sheet.name } }

  var notes = notes_on(sheet, activity.notes)
  for edit note in notes {
    note.time = times.time_of(note.machine, pile_note.slot_of(note))
  }

  traced = tracing.follow(sheet.passes.map(pass => pass.cuts_into), feeds, notes)
  var doubts = List<Doubt>()
  for at, edit stretch in stretches {
    invariant doubts.sum(doubt => doubt.count()) == count_of(sheet, traced.feeds[..at])
    invariant if doubts.size == 0 {
      every feed in traced.feeds[..at] { feed.unmatched == 0 }
    }

    Feed { pass, unmatched, .. } = traced.feeds[at]
    stretch.count -= unmatched
    if unmatched > 0 {
      count = unmatched * sheet.passes[pass].counts_as
      doubts.push(doubt_about(stretch, :no_paper(stretch.work, count)))
    }
  }

  spec unfed = traced.feeds
  by_pass = sheet.passes.map(pass => stretches.filter(stretch => stretch.work.pass == pass.name))
  account = Account {
    sheet,
    route: traced.route,
    sittings: by_pass.map(own => sittings.join(own)),
    is_running: sheet.passes.map(pass => activity.left_running.has(Work {
      job,
      sheet: sheet.name,
      pass: pass.name,
    })),
  }

  proof fed_is_counted(account, feeds, unfed, sheet.passes.size)
  (account, doubts + left_over)
}

fn notes_on(sheet: Sheet, notes: [PileNote<Work>]) -> List<PileNote<Size>> {
  notes.filter_map(note => {
    PileNote { machine, kind, pass, time } = note
    some(PileNote { machine, kind, pass: try find_pass(sheet, pass), time })
  })
}

fn find_pass(sheet: Sheet, work: Work) -> Size? {
  if work.sheet != sheet.name { return none }
  sheet.passes.find_where(pass => pass.name == work.pass)
}

// A bound on every total that can come of these pieces, or none if it's too large for an Int.
fn largest_total(sheet: Sheet, stretches: [Stretch]) -> Int? {
  var total = 0
  for stretch in stretches { total = try total.checked_add(stretch.count) }
  total.checked_mul(try pieces_per_sheet(sheet))
}

fn doubt_about(stretch: Stretch, take reason: Reason) -> Doubt {
  Doubt { place: stretch.place, machine: stretch.machine, reason }
}

// What each pass has to feed for the binder to fill the order, allowing for the waste to come.
part proofs/plan

import ./job { Account, Job }
import ./pile { Count, Positive }
import ./ticket { Sheet, Ticket }
import ./waste { Waste }

// What a pass has to work with.
data Stage { waiting: Count, cuts_into: Positive, waste: Waste, is_running: Bool }

// What a pass has to do, in pieces as they enter it.
pub data Step { pass: Size, feed: Count, setup_waste: Count, run_waste: Count, pass_on: Count }

// `needed` is in finished pieces. There's a step for each pass that has to run, in order.
pub data SheetPlan { needed: Count, fresh_sheets: Count, steps: List<Step> }

// `sheets` are in the ticket's order.
pub data Plan { sets: Count, sheets: List<SheetPlan> }

pub type Obstacle = all_spoiled(pass: Size) | too_large

pub data NoPlan { sheet: Sheet, obstacle: Obstacle }

pub fn NoPlan.message(self) -> Text {
  reason = match @obstacle {
    :all_spoiled(at) => "{@sheet.passes[at].name} has spoiled all its runs, and has no percent"
    :too_large => "its numbers grow too large"
  }

  "there's no plan for {@sheet.name}, since {reason}"
}

pub fn Plan.needs_paper(self) -> Bool { @sheets.any(sheet => sheet.fresh_sheets > 0) }

pub fn for_job(job: Job) -> Plan {
  claim if succeeds {
    sets_for(job.ticket) == result.sets
      and result.sheets.size == job.accounts.size
      and every at, account in job.accounts { for_sheet(account, result.sets) == result.sheets[at] }
  }

  sets = sets_for(job.ticket) else fail NoPlan { sheet: job.ticket.sheets[0], obstacle: :too_large }
  sheets = job.accounts.map(account => for_sheet(account, sets) catch obstacle {
    fail NoPlan { sheet: account.sheet, obstacle }
  })

  Plan { sets, sheets }
}

// The booklets that come of this many sets, if the binder wastes just what the ticket allows.
pub spec fn bound_from(sets: Int, ticket: Ticket) -> Int {
  run = sets - (ticket.binding.setup else 0)
  run - (run * (ticket.binding.percent?.hundredths else 0)).ceil_div(10_000)
}

// The fewest sets that leave the order after the binder's setup and run, or none if that's too many
// to count.
pub fn sets_for(ticket: Ticket) -> Count? {
  claim if result is some(sets) {
    bound_from(sets, ticket) >= ticket.booklets > bound_from(sets - 1, ticket)
  } else {
    bound_from(Int.max_value(), ticket) < ticket.booklets
  }

  expected = waste.at_binder(ticket.binding)
  run = try expected.share.shortest_run(ticket.booklets)
  try run.checked_add(expected.setup)
}

pub fn for_sheet(account: Account, sets: Count) -> SheetPlan {
  claim if succeeds { result.needed == sets * account.sheet.per_booklet }
  claim if succeeds and stages_of(account) returns stages {
    result.supplies(stages, account.route.finished)
      and result.is_least(stages, account.route.finished)
  }

  needed = sets.checked_mul(account.sheet.per_booklet) else fail Obstacle.too_large
  work_back(stages_of(account), account.route.finished, needed)
}

fn stages_of(account: Account) -> List<Stage> {
  List.filled_by(account.route.piles.size, at => Stage {
    waiting: account.route.piles[at].waiting,
    cuts_into: account.route.piles[at].cuts_into,
    waste: waste.at_pass(account, at),
    is_running: account.is_running[at],
  })
}

fn work_back(stages: [Stage], finished: Count, needed: Count) -> SheetPlan {
  claim if succeeds {
    result.needed == needed and result.supplies(stages, finished)
  }

  claim if succeeds { result.is_least(stages, finished) }

  var lacking = needed - finished, steps = List<Step>()
  for at, stage in reverse stages {
    invariant steps.size == stages.size - at
    invariant lacking == lacking_before(stages, steps, steps.size, needed - finished)
    invariant every later, step in steps {
      step.pass == stages.size - 1 - later
        and step.keeps_to(stages[step.pass])
        and step.pass_on * stages[step.pass].cuts_into
          >= lacking_before(stages, steps, later, needed - finished)
    }

    invariant every sheets: Int {
      if sheets >= 0 {
        (most_from(stages, sheets, stages.size) >= needed - finished)
          == (most_from(stages, sheets, at) >= lacking)
      }
    }

    if lacking <= 0 { break }
    step = step_for(stage, at, lacking)
    prove every sheets: Int {
      if sheets >= 0 {
        (most_from(stages, sheets, at + 1) >= lacking)
          == (most_from(stages, sheets, at) >= step.feed - stage.waiting)
      }
    } by {
      feed_is_just_enough(step, stage, lacking, most_from(stages, sheets, at))
    }

    lacking = step.feed - stage.waiting
    steps.push(step)
  }

  SheetPlan { needed, fresh_sheets: max(lacking, 0), steps: steps.reversed() }
}

// The least that a pass can do to supply the pieces that are lacking after it.
fn step_for(stage: Stage, pass: Size, lacking: Positive) -> Step {
  claim if succeeds {
    result.pass == pass and result.keeps_to(stage) and result.just_makes_up(lacking, stage)
  }

  share = stage.waste.share
  if share.spoiled == share.out_of { fail Obstacle.all_spoiled(pass) }

  pass_on = lacking.ceil_div(stage.cuts_into)
  run = share.shortest_run(pass_on) else fail Obstacle.too_large

  // A machine that has to wait for more paper won't stay set up.
  carries_on = stage.is_running and (pass == 0 or stage.waiting >= run)
  setup_waste = if carries_on { 0 } else { stage.waste.setup }
  feed = run.checked_add(setup_waste) else fail Obstacle.too_large
  Step { pass, feed, setup_waste, run_waste: run - pass_on, pass_on }
}

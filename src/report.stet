// Words a rebuilt job for the person who has to get it to the binder.
import printf
import time
import unicode { Align }
import ./booklets
import ./job { Account, Job }
import ./losses
import ./pile { Count }
import ./plan { Plan, SheetPlan }
import ./reprint

// How the report begins.
pub fn opening(job_name: Str, complete: Int) -> Text {
  "Job {job_name}: {complete.with_noun("complete booklet")}"
}

pub fn render(job: Job) -> Text {
  claim result.starts_with(opening(job.ticket.job, booklets.possible(job.accounts)))

  var sections: List<Text> = [sheet_table(job), remedies(job), loss_table(job), excess_table(job)]
  sections += job.accounts.map(pass_table)
  sections += [interrupted_passes(job), doubts(job)]

  headline(job) + joined(sections)
}

pub fn render_plan(job: Job, planned: Plan, has_logs: Bool) -> Text {
  var text = "Job {job.ticket.job}: plan {planned.sets.with_noun("set")}"
  text += " for an order of {job.ticket.booklets.with_commas()}.\n"
  if has_logs { text += warning_about_logs(job) }

  var sections: List<Text> = [paper_table(job, planned)]
  for at, account in job.accounts { sections.push(step_table(account, planned.sheets[at])) }
  sections.push(doubts(job))

  text + joined(sections)
}

fn headline(job: Job) -> Text {
  claim result.starts_with(opening(job.ticket.job, booklets.possible(job.accounts)))

  possible = booklets.possible(job.accounts)
  ordered = job.ticket.booklets
  var text = opening(job.ticket.job, possible)
  text += " for an order of {ordered.with_commas()}"
  text += if possible < ordered { ", {(ordered - possible).with_commas()} short.\n" } else { ".\n" }
  text + warning_about_logs(job)
}

fn warning_about_logs(job: Job) -> Text {
  if not job.doubts.is_empty() {
    "Check {job.doubts.size.with_noun("doubt")} about the logs, listed at the end.\n"
  } else if job.accounts.all(account => account.route.piles[0].entered == 0) {
    "The logs count nothing for this job.\n"
  } else {
    ""
  }
}

fn sheet_table(job: Job) -> Text {
  possible = booklets.possible(job.accounts)
  var rows: List<List<Text>> = [["Sheet", "Needed", "Finished", "Booklets"]]
  for account in job.accounts {
    needed = job.ticket.needs(account.sheet)
    supplied = booklets.supplied_by(account)
    var row = table_row([account.sheet.name], [needed, account.route.finished, supplied])
    if supplied == possible { row.push("<- scarcest") }
    rows.push(row)
  }

  section("Finished sheets", aligned(rows, name_columns: 1))
}

fn remedies(job: Job) -> Text {
  sets = plan.sets_for(job.ticket)
  var lines = List<Text>()
  for account in job.accounts {
    planned = plan_if_any(account, sets)
    if planned is some(own) and account.route.finished >= own.needed { continue }
    for at, pile in account.route.piles {
      if pile.waiting == 0 { continue }
      pass = account.sheet.passes[at].name
      lines.push("{account.sheet.name}: finish the {pile.waiting.with_commas()} waiting at {pass}.")
    }

    advice = reprint_advice(account, job.ticket.needs(account.sheet), planned?.fresh_sheets)
    lines.push("{account.sheet.name}: {advice}.")
  }

  section("To fill the order", lines.join("\n"))
}

fn plan_if_any(account: Account, sets: Count?) -> SheetPlan? {
  plan.for_sheet(account, try sets) catch _ { none }
}

// `needed` is for the order with no waste. `fresh_sheets` is none if the sheet has no plan.
fn reprint_advice(account: Account, needed: Count, fresh_sheets: Count?) -> Text {
  least = reprint.least(account.route, needed)
  verb = if account.route.piles[0].entered == 0 { "print" } else { "reprint" }
  without_waste = if least > 0 {
    "{verb} at least {least.with_noun("sheet")}"
  } else {
    spare = account.route.finished + reprint.on_the_way(account.route) - needed
    "no reprint yet, with {spare.with_noun("finished piece")} to spare"
  }

  match fresh_sheets {
    none => "{without_waste}, though at this rate of waste that won't be enough"
    some(sheets) if sheets == least => without_waste
    some(sheets) if least == 0 => "{verb} {sheets.with_noun("sheet")} to allow for waste"
    some(sheets) => "{without_waste}, or {sheets.with_commas()} to allow for waste"
  }
}

fn loss_table(job: Job) -> Text {
  var rows: List<List<Text>> = [["Sheet", "Pass", "Cause", "Pieces", "Booklets' worth"]]
  for loss in losses.worst_first(job.accounts) {
    rows.push(table_row([loss.sheet, loss.pass, loss.cause.label], [loss.pieces, loss.booklets]))
  }

  section("Where the paper went", aligned(rows, name_columns: 3))
}

fn excess_table(job: Job) -> Text {
  var rows: List<List<Text>> = [["Sheet", "Pass", "Allowed", "Wasted", "Over", "Booklets' worth"]]
  for excess in losses.over_allowance(job.accounts) {
    numbers: List<Int> = [excess.allowed, excess.wasted, excess.over, excess.booklets]
    rows.push(table_row([excess.sheet, excess.pass], numbers))
  }

  section("Over the allowance", aligned(rows, name_columns: 2))
}

fn pass_table(account: Account) -> Text {
  var rows: List<List<Text>> = [
    ["Pass", "Entered", "Setup waste", "Run waste", "Missing", "Waiting", "Passed on", "Cut into"],
  ]
  for at, pile in account.route.piles {
    var row = table_row(
      [account.sheet.passes[at].name],
      [pile.entered, pile.setup_waste, pile.run_waste, pile.missing, pile.waiting, pile.passed_on],
    )
    if pile.cuts_into > 1 { row.push(pile.output().with_commas()) }
    rows.push(row)
  }

  section("Passes of {account.sheet.name}", aligned(rows, name_columns: 1))
}

fn interrupted_passes(job: Job) -> Text {
  var rows: List<List<Text>> = [["Sheet", "Pass", "Machine", "From", "To", "Fed", "Setup waste"]]
  for account in job.accounts {
    for at, sittings in account.sittings {
      if sittings.size < 2 { continue }
      pass: List<Text> = [account.sheet.name, account.sheet.passes[at].name]
      for sitting in sittings {
        names = pass + [sitting.machine, to_minute(sitting.start), to_minute(sitting.end)]
        rows.push(table_row(names, [sitting.fed, sitting.setup_waste]))
      }
    }
  }

  section("Interrupted passes, joined above", aligned(rows, name_columns: 5))
}

fn to_minute(moment: Moment) -> Text {
  clock = time.time_of_day(moment)
  "{time.date(moment)} {clock.hour.zero_pad(2)}:{clock.minute.zero_pad(2)}"
}

fn paper_table(job: Job, planned: Plan) -> Text {
  var rows: List<List<Text>> = [["Sheet", "Needed", "Finished", "Fresh sheets"]]
  for at, account in job.accounts {
    SheetPlan { needed, fresh_sheets, .. } = planned.sheets[at]
    rows.push(table_row([account.sheet.name], [needed, account.route.finished, fresh_sheets]))
  }

  section("Paper to print", aligned(rows, name_columns: 1))
}

fn step_table(account: Account, planned: SheetPlan) -> Text {
  var rows: List<List<Text>> = [["Pass", "Waiting", "Feed", "Setup waste", "Run waste", "Pass on"]]
  for step in planned.steps {
    waiting = account.route.piles[step.pass].waiting
    numbers: List<Int> = [waiting, step.feed, step.setup_waste, step.run_waste, step.pass_on]
    rows.push(table_row([account.sheet.passes[step.pass].name], numbers))
  }

  section("Plan for {account.sheet.name}", aligned(rows, name_columns: 1))
}

fn doubts(job: Job) -> Text {
  lines = job.doubts.map(doubt => printf.replace_control_chars("{doubt}"))
  section("Doubts (these pieces are in no total)", lines.join("\n"))
}

// Puts a blank line before each section.
fn joined(sections: [Text]) -> Text {
  "\n" + sections.filter(section => not section.is_empty()).join("\n")
}

// A section with no body is left out.
fn section(title: Str, body: Str) -> Text {
  if body.is_empty() { return "" }
  "{title}\n" + body.lines().map(line => "  {line}\n").join("")
}

fn table_row(take names: List<Text>, numbers: [Int]) -> List<Text> {
  names + numbers.map(number => number.with_commas())
}

// The first row has the headings, which aren't shown alone. The columns after the names hold
// numbers.
fn aligned(rows: [List<Text>], name_columns: Int) -> Text {
  if rows.size == 1 { return "" }
  alignments = List.filled_by(rows[0].size, column => if column < name_columns {
    Align.left
  } else {
    Align.right
  })

  unicode.format_table(rows, alignments)
}

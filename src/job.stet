// Rebuilds a job from its ticket and the machines' logs.
import ./counter_log { Row }
import ./doubt { Doubt, Reason }
import ./history
import ./machine { Activity, Stretch }
import ./route { Route }
import ./sittings { Sitting }
import ./ticket { Sheet, Ticket, pieces_per_sheet }
import ./tracing { Feed, RanOut }

// What became of one of the ticket's sheets. `sittings` has a list for each pass.
pub data Account { sheet: Sheet, route: Route, sittings: List<List<Sitting>> }

pub data Job { ticket: Ticket, accounts: List<Account>, doubts: List<Doubt> }

pub data TooManyPieces { sheet: Text }

pub fn rebuild(ticket: Ticket, take logs: List<List<Row>>) -> Job {
  var all = Activity {}
  for rows in history.of_each_machine(logs) {
    found = machine.activity(rows, ticket.job)
    all.stretches += found.stretches
    all.empty_piles += found.empty_piles
    all.doubts += found.doubts
  }

  var doubts = all.doubts + not_on_ticket(ticket, all.stretches)
  accounts = ticket.sheets.map(sheet => account_for(sheet, all, edit doubts))
  doubts.sort_by(doubt => (doubt.place.file[..], doubt.place.line))

  Job { ticket, accounts, doubts }
}

fn not_on_ticket(ticket: Ticket, stretches: [Stretch]) -> List<Doubt> {
  stretches
    .filter(stretch => ticket.sheets.all(sheet => find_pass(sheet, stretch.work) is none))
    .map(stretch => doubt_about(stretch, :not_on_ticket(stretch.work, stretch.count)))
}

fn account_for(sheet: Sheet, activity: Activity, edit doubts: List<Doubt>) -> Account {
  var stretches = List<Stretch>(), feeds = List<Feed>()
  for stretch in activity.stretches {
    pass = find_pass(sheet, stretch.work) else continue
    Stretch { outcome, count, start, end, .. } = stretch
    feeds.push(Feed { pass, outcome, unmatched: count, start, end })
    stretches.push(stretch)
  }

  if largest_total(sheet, stretches) is none { fail TooManyPieces { sheet: sheet.name } }

  ran_out = activity.empty_piles.filter_map(empty => {
    some(RanOut { pass: try find_pass(sheet, empty.work), time: empty.time })
  })

  found = tracing.follow(sheet.passes.map(pass => pass.cuts_into), feeds, ran_out)
  for at, edit stretch in stretches {
    unmatched = found.feeds[at].unmatched
    stretch.count -= unmatched
    if unmatched > 0 {
      doubts.push(doubt_about(stretch, :no_paper(stretch.work, unmatched)))
    }
  }

  by_pass = sheet.passes.map(pass => stretches.filter(stretch => stretch.work.pass == pass.name))
  Account { sheet, route: found.route, sittings: by_pass.map(own => sittings.join(own)) }
}

fn find_pass(sheet: Sheet, work: counter_log.Work) -> Size? {
  if work.sheet != sheet.name { return none }
  sheet.passes.find_where(pass => pass.name == work.pass)
}

// A bound on every total that can come of these counts, or none if it's too large for an Int.
fn largest_total(sheet: Sheet, stretches: [Stretch]) -> Int? {
  var total = 0
  for stretch in stretches { total = try total.checked_add(stretch.count) }
  total.checked_mul(try pieces_per_sheet(sheet))
}

fn doubt_about(stretch: Stretch, take reason: Reason) -> Doubt {
  Doubt { place: stretch.place, machine: stretch.machine, reason }
}

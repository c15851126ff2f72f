// A simulated shop moves real pieces of paper, and writes logs as it goes. The job that's rebuilt
// from those logs has to match what's lying on the floor.
import random
import ./allowance { Allowance }
import ./booklets
import ./counter_log { Row }
import ./helpers { header, job_of }
import ./job { Job }
import ./pile { Positive }
import ./plan { Step }
import ./report
import ./route { Route }
import ./ticket { Ticket }

// The two sheets' passes have the same names, so that mixing them up would show.
const ticket_text = """
  \{"job": "7", "booklets": 5, "sheets": [
    \{"name": "leaf", "per_booklet": 2, "passes": [
      \{"name": "0"}, \{"name": "1", "cuts_into": 3}, \{"name": "2", "cuts_into": 2}]},
    \{"name": "cover", "passes": [\{"name": "0", "cuts_into": 2}, \{"name": "1"}]}]}
  """

table Task  | work: Str   | sheet: Size? | pass: Size | cuts_into: Int {
  leaf_0    | "7,leaf,0"  | 0            | 0          | 1
  leaf_1    | "7,leaf,1"  | 0            | 1          | 3
  leaf_2    | "7,leaf,2"  | 0            | 2          | 2
  cover_0   | "7,cover,0" | 1            | 0          | 2
  cover_1   | "7,cover,1" | 1            | 1          | 1
  other_job | "8,leaf,1"  | none         | 0          | 1
}

const machine_count = 6

type Mode = setup | run | spoil | stop
type Machine { task: Task, mode: Mode, counter: Int = 500, rows: List<Text> = [] }

// A finished piece is waiting at the pass after the last. A mislaid one is missing once an operator
// has logged that its pile is empty.
type Piece { sheet: Size?, pass: Int, fate: Fate }
type Fate = waiting | used_in_setup | spoiled | mislaid | missing

fn Task.piece(self, fate: Fate) -> Piece { Piece { sheet: @sheet, pass: @pass, fate } }

// A careful shop reads every machine before it logs `empty`. Only then can the logs show exactly
// how much is missing. `counts_as` says how far each task moves a counter for a piece.
type Shop {
  is_careful: Bool,
  counts_as: List<Positive>,
  machines: List<Machine>,
  pieces: List<Piece> = [],
  passed_on: List<Int> = List.filled(Task.all.size, 0),
  minute: Int = 0,
}

fn Shop.write(edit self, number: Size, event: Str, work: Str = ",,") {
  edit machine = @machines[number]
  clock = "{(@minute / 60).zero_pad(2)}:{(@minute % 60).zero_pad(2)}"
  machine.rows.push("2027-01-04 {clock},m{number},{event},{machine.counter},{work}")
}

fn Shop.read_all(edit self) {
  for number in 0..machine_count { @write(number, "read") }
}

fn Shop.start(edit self, number: Size, task: Task, mode: Mode) {
  @machines[number].task = task
  @machines[number].mode = mode
  @write(number, mode.name, task.work)
}

// Clears the counter for new work, and logs no reset.
fn Shop.start_cleared(edit self, number: Size, task: Task) {
  if task == @machines[number].task { return }
  @write(number, "read")
  @machines[number].counter = 0
  @start(number, task, :setup)
}

fn Shop.count(self, piece: Piece) -> Int { @pieces.count(other => other == piece) }

// Changes the fate of at most `limit` of the pieces at a pass.
fn Shop.move(edit self, task: Task, from: Fate, to: Fate, limit: Int) {
  for _ in 0..limit {
    at = @pieces.find(task.piece(from)) else return
    @pieces[at].fate = to
  }
}

fn Shop.feed(edit self, number: Size, limit: Int) {
  before = @machines[number].counter
  for _ in 0..limit { @feed_one(number) }
  @minute += 1  // Only feeding takes time, so many rows share a minute.
  if @machines[number].counter > before { @read_during_last_piece(number) }
}

// Logs a reading from just after the last piece was begun, if the counter can show that.
fn Shop.read_during_last_piece(edit self, number: Size) {
  rest = @counts_as[Int(@machines[number].task)] - 1
  if rest == 0 { return }
  @machines[number].counter -= rest
  @write(number, "read")
  @machines[number].counter += rest
  @minute += 1
}

fn Shop.feed_one(edit self, number: Size) {
  Machine { task, mode, .. } = @machines[number]
  if mode == :stop { return }
  if task.pass > 0 {
    at = @pieces.find(task.piece(:waiting)) else return
    _ = @pieces.remove(at)
  }

  @machines[number].counter += @counts_as[Int(task)]
  if mode == :run {
    @passed_on[Int(task)] += 1
    @pieces.grow_by(task.cuts_into, Piece { ..task.piece(:waiting), pass: task.pass + 1 })
  } else {
    @pieces.push(task.piece(if mode == :setup { :used_in_setup } else { :spoiled }))
  }
}

// Feeds all that can be found for the machine's pass, and logs that there's no more.
fn Shop.run_out(edit self, number: Size) {
  task = @machines[number].task
  if @machines[number].mode == :stop { @start(number, task, :run) }
  @feed(number, @count(task.piece(:waiting)))
  if @is_careful { @read_all() }

  @machines[number].mode = :stop
  @write(number, "empty")
  @move(task, :mislaid, :missing, @pieces.size)
}

// Finds at most `limit` of a pass's missing pieces, and logs that at a machine, whatever it's
// doing.
fn Shop.find_paper(edit self, number: Size, task: Task, limit: Int) {
  @move(task, :missing, :waiting, limit)
  @move(task, :missing, :mislaid, @pieces.size)
  @write(number, "found", if task == @machines[number].task { ",," } else { task.work })
}

fn Shop.act_at_random(edit self, edit rng: random.Rng) {
  number = rng.below(machine_count)
  task = Task.all[rng.below(Task.all.size)]
  match rng.below(15) {
    0 => @start(number, task, :setup)
    1 | 2 => @start(number, task, :run)
    3 => {
      mode = Mode.all[rng.below(4)]
      @machines[number].mode = mode
      @write(number, mode.name)
    }
    4 => {
      @write(number, "read")
      @machines[number].counter = rng.below(1000)
      @write(number, "reset")
    }
    5 => @move(task, :waiting, :mislaid, rng.below(4))
    6 => @run_out(number)
    7 => @find_paper(number, task, rng.below(4))
    8 => @start_cleared(number, task)
    else => @feed(number, rng.below(8))
  }
}

const one_each = List<Positive>.filled(Task.all.size, 1)

fn shop_after(
  actions: Int,
  is_careful: Bool,
  edit rng: random.Rng,
  counts_as: [Positive] = one_each,
) -> Shop {
  idle = Machine { task: :other_job, mode: :stop }
  var shop = Shop { is_careful, counts_as, machines: List.filled(machine_count, idle) }
  for number, task in Task.all { shop.start(number, task, :run) }
  for _ in 0..actions { shop.act_at_random(edit rng) }
  for number in 0..machine_count { shop.write(number, "stop") }
  shop
}

// Each machine's log comes whole, and again as an export that was taken earlier.
fn whole_and_early(rows: [Text], edit rng: random.Rng) -> List<List<Text>> {
  [rows, rows[..rng.below(rows.size)]]
}

// Cuts a log at any rows, into as many as four parts. Half of the parts overlap the one before.
fn cut_up(rows: [Text], edit rng: random.Rng) -> List<List<Text>> {
  // Cuts that are close together leave parts that lie within one minute.
  near = rng.below(rows.size)
  cuts = List.filled_by(rng.below(4), _ => if rng.below(4) == 0 {
    min(near + rng.below(4), rows.size)
  } else {
    rng.below(rows.size)
  })

  ends = cuts.sorted() + [rows.size]
  var parts = List<List<Text>>(), start = 0
  for end in ends {
    overlap = if rng.below(2) == 0 { 0 } else { rng.below(min(start, 8) + 1) }
    parts.push(rows[start - overlap..end])
    start = end
  }

  parts.filter(part => not part.is_empty())
}

// Moves some rows, of more than one minute, out of a log and into another.
fn with_gap(rows: [Text], edit rng: random.Rng) -> List<List<Text>> {
  gap = [rng.below(rows.size), rng.below(rows.size)].sorted()
  moved = rows[gap[0]..gap[1]]
  if is_of_one_minute(moved) { [rows] } else { [rows[..gap[0]] + rows[gap[1]..], moved] }
}

fn time_of(row: Str) -> Str { row.cut(',').0 }
fn is_of_one_minute(part: [Text]) -> Bool { part.all(row => time_of(row) == time_of(part[0])) }

// Deals the parts of each machine's log into different files, which then mix the machines.
fn into_files(machines: [List<List<Text>>], edit rng: random.Rng) -> List<List<Row>> {
  var files = List.filled(5, List<Text>())
  for parts in machines {
    rng.shuffle(edit files)
    for at, part in parts { files[at].extend(part) }
  }

  var logs = List<List<Row>>()
  for at, edit rows in files {
    if rng.below(2) == 0 { rows.sort_by(row => time_of(row)) }
    logs.push(counter_log.parse("{at}", "{header}\n{rows.join("\n")}"))
  }

  rng.shuffle(edit logs)
  logs
}

fn rebuild(machines: [List<List<Text>>], edit rng: random.Rng) -> Job {
  job_of(into_files(machines, edit rng), ticket_text)
}

// With doubts about the logs, a job may come out with less than the floor has, but never more.
fn Shop.expect_no_more(self, rebuilt: Job) {
  for task in Task.all {
    pile = rebuilt.accounts[task.sheet else continue].route.piles[task.pass]
    expect pile.passed_on <= @passed_on[Int(task)]
    expect pile.setup_waste <= @count(task.piece(:used_in_setup))
    expect pile.run_waste <= @count(task.piece(:spoiled))
  }
}

fn Shop.expect_match(self, rebuilt: Job) {
  leaves = @count(Piece { sheet: 0, pass: 3, fate: :waiting })
  covers = @count(Piece { sheet: 1, pass: 2, fate: :waiting })
  expect rebuilt.doubts == []
  expect rebuilt.accounts.map(account => account.route.finished) == [leaves, covers]
  expect booklets.possible(rebuilt.accounts) == min(leaves / 2, covers)

  for task in Task.all {
    account = rebuilt.accounts[task.sheet else continue]
    pile = account.route.piles[task.pass]
    missing = @count(task.piece(:missing))
    unused = @count(task.piece(:waiting)) + @count(task.piece(:mislaid)) + missing
    expect pile.passed_on == @passed_on[Int(task)]
    expect pile.setup_waste == @count(task.piece(:used_in_setup))
    expect pile.run_waste == @count(task.piece(:spoiled))
    expect pile.waiting + pile.missing == unused
    expect account.sittings[task.pass].sum(sitting => sitting.fed) == pile.entered - unused
    if @is_careful { expect pile.missing == missing }
  }
}

test "a rebuilt job matches the paper on the floor" (seed: u64, actions: u8, is_careful: Bool) {
  var rng = random.new(seed)
  shop = shop_after(actions, is_careful, edit rng)
  machines = shop.machines.map(machine => whole_and_early(machine.rows, edit rng))
  shop.expect_match(rebuild(machines, edit rng))
}

test "a job matches the floor when its logs are cut up, overlapped and mixed" (
  seed: u64,
  actions: u8,
) {
  var rng = random.new(seed)
  shop = shop_after(actions, is_careful: true, edit rng)
  machines = shop.machines.map(machine => {
    parts = cut_up(machine.rows, edit rng)
    if parts.any(part => is_of_one_minute(part)) { [machine.rows] } else { parts }
  })

  shop.expect_match(rebuild(machines, edit rng))
}

// Gives the rows seconds, which vary from minute to minute and are the same on every machine.
fn with_seconds(rows: [Text]) -> List<Text> {
  rows.map(row => {
    time = time_of(row)
    minute = time.last_bytes(2).to_int() else panic("a time ends with its minute")
    "{time}:{(minute * 7 % 60).zero_pad(2)}{row[time.size..]}"
  })
}

test "a job matches the floor when only some parts and copies of its logs have seconds" (
  seed: u64,
  actions: u8,
  is_careful: Bool,
) {
  var rng = random.new(seed)
  shop = shop_after(actions, is_careful, edit rng)
  machines = shop.machines.map(machine => {
    var parts = cut_up(machine.rows, edit rng)
    if parts.any(part => is_of_one_minute(part)) { parts = [machine.rows] }
    if rng.below(2) == 0 { parts.push(machine.rows) }
    parts.map(part => if rng.below(2) == 0 { with_seconds(part) } else { part })
  })

  shop.expect_match(rebuild(machines, edit rng))
}

// The counter can't place a reading in a minute when it was reset, or cleared for new work.
fn has_reading_and_reset(rows: [Text], time: Str) -> Bool {
  own = rows.filter(row => time_of(row) == time)
  own.any(row => row.contains(",read,") or row.contains(",found,"))
    and own.any(row => row.contains(",reset,") or row.contains(",setup,0,"))
}

test "a part of a log that lies within one minute changes no total, unless it's doubted" (
  seed: u64,
  actions: u8,
) {
  var rng = random.new(seed)
  shop = shop_after(actions, is_careful: true, edit rng)
  var machines = shop.machines.map(machine => List.filled(1, machine.rows))
  rows = shop.machines[0].rows
  machines[0] = cut_up(rows, edit rng)
  short_parts = machines[0].filter(part => is_of_one_minute(part))

  // If such a part repeats a row of its minute, no program could tell it from an overlap.
  if short_parts.any(part => part.any(row => rows.count(other => other == row) > 1)) { return }

  rebuilt = rebuild(machines, edit rng)
  if rebuilt.doubts.any(doubt => doubt.reason is :order_unknown(_) | :after_unknown_order(_)) {
    expect short_parts.size > 1 or has_reading_and_reset(rows, time_of(short_parts[0][0]))
    shop.expect_no_more(rebuilt)
  } else {
    shop.expect_match(rebuilt)
  }
}

test "a log with a gap that another log fills changes no total, unless it's doubted" (
  seed: u64,
  actions: u8,
) {
  var rng = random.new(seed)
  shop = shop_after(actions, is_careful: true, edit rng)
  machines = shop.machines.map(machine => with_gap(machine.rows, edit rng))
  rebuilt = rebuild(machines, edit rng)
  if rebuilt.doubts.is_empty() { shop.expect_match(rebuilt) } else { shop.expect_no_more(rebuilt) }
}

fn ticket_counting(counts_as: [Positive]) -> Ticket {
  var given = ticket.parse(ticket_text)
  for task in Task.all {
    given.sheets[task.sheet else continue].passes[task.pass].counts_as = counts_as[Int(task)]
  }

  given
}

test "a job matches the floor whatever each pass counts as, with readings in mid-piece" (
  seed: u64,
  actions: u8,
  is_careful: Bool,
) {
  var rng = random.new(seed)
  counts_as: List<Positive> = Task.all.map(_ => 1 + rng.below(4))
  shop = shop_after(actions, is_careful, edit rng, counts_as)
  machines = shop.machines.map(machine => whole_and_early(machine.rows, edit rng))
  shop.expect_match(job.rebuild(ticket_counting(counts_as), into_files(machines, edit rng)))
}

// Gets one reading in ten wrong, and one pass in twenty.
fn with_slips(take logs: List<List<Row>>, edit rng: random.Rng) -> List<List<Row>> {
  for edit log in logs {
    for edit row in log {
      if rng.below(10) == 0 { row.counter = rng.below(2) * rng.below(row.counter + 20) }
      if rng.below(20) == 0 and edit row.work is some(work) { work.pass = "{rng.below(4)}" }
    }
  }

  logs
}

// Multiplies the number after "counted" in each doubt, and leaves the rest of the text alone.
fn with_doubts_times(text: Str, factor: Int) -> Text {
  text.lines()
    .map(line => {
      (place, some(rest)) = line.cut_text(" counted ") else return "{line}\n"
      count = rest.cut(' ').0.trim_suffix(",")
      number = count.replace(",", "").to_int() else panic("a count follows")
      "{place} counted {(number * factor).with_commas()}{rest[count.size..]}\n"
    })
    .join("")
}

fn report_and_plan(rebuilt: Job) -> Text {
  planned = plan.for_job(rebuilt) catch e { return report.render(rebuilt) + "{e.message()}\n" }
  report.render(rebuilt) + report.render_plan(rebuilt, planned, has_logs: true)
}

test "multiplying every reading and every `counts_as` changes only the counts in the doubts" (
  seed: u64,
  actions: u8,
) {
  var rng = random.new(seed)
  shop = shop_after(actions, is_careful: false, edit rng)
  machines = shop.machines.map(machine => cut_up(machine.rows, edit rng))
  logs = with_slips(into_files(machines, edit rng), edit rng)
  factor = [2, 3, 4, 1_000_000_000_000][rng.below(4)]
  multiplied = logs.map(log => log.map(row => Row { ..row, counter: row.counter * factor }))
  expect report_and_plan(job.rebuild(ticket_counting(one_each.map(_ => factor)), multiplied))
    == with_doubts_times(report_and_plan(job_of(logs, ticket_text)), factor)
}

// The shop's ticket, with these allowances for as many of its passes as they cover.
fn ticket_with(binding: Allowance, allowances: [Allowance?]) -> Ticket {
  var given = Ticket { ..ticket.parse(ticket_text), binding }
  for at, task in Task.all {
    if task.sheet is some(sheet) and at < allowances.size {
      given.sheets[sheet].passes[task.pass].allow = allowances[at]
    }
  }

  given
}

fn sections_that_count(rebuilt: Job) -> List<Text> {
  report.render(rebuilt).split_text("\n\n").map(section => "{section.trim()}").filter(section => {
    not section.starts_with("To fill the order") and not section.starts_with("Over the allowance")
  })
}

test "no allowance, however large, changes a count or stops the report" (
  seed: u64,
  actions: u8,
  binding: Allowance,
  allowances: List<Allowance?>,
) {
  var rng = random.new(seed)
  shop = shop_after(actions, is_careful: true, edit rng)
  logs = into_files(shop.machines.map(machine => with_gap(machine.rows, edit rng)), edit rng)
  expect sections_that_count(job.rebuild(ticket_with(binding, allowances), logs))
    == sections_that_count(job_of(logs, ticket_text))
}

// Feeds all that there is to each planned pass, and returns how many pieces are then finished.
fn finished_after(
  take route: Route,
  steps: [Step],
  fresh_sheets: Int,
  wasted: fn(Int) -> Int,
) -> Int {
  for step in steps {
    there = if step.pass == 0 { fresh_sheets } else { route.piles[step.pass].waiting }
    in_setup = route.feed(step.pass, min(wasted(step.setup_waste), there), :setup_waste)
    in_run = route.feed(step.pass, min(wasted(step.run_waste), there - in_setup), :run_waste)
    _ = route.feed(step.pass, min(there, step.feed) - in_setup - in_run, :good)
  }

  route.finished
}

test "following a plan supplies the binder, and with just its waste one sheet fewer doesn't" (
  seed: u64,
  actions: u8,
  sets: u8,
) {
  var rng = random.new(seed)
  shop = shop_after(actions, is_careful: true, edit rng)
  allowances = Task.all.map(_ => some(Allowance {
    setup: if rng.below(2) == 0 { none } else { rng.below(20) },
    percent: allowance.Percent { hundredths: rng.below(5000) },
  }))

  // Some logs end early, with their machines still at work.
  machines = shop.machines.map(
    machine => List.filled(1, copy machine.rows[..machine.rows.size - rng.below(2)])
  )
  rebuilt = job.rebuild(ticket_with(Allowance {}, allowances), into_files(machines, edit rng))
  for account in rebuilt.accounts {
    plan.SheetPlan { needed, fresh_sheets, steps } = plan.for_sheet(account, sets)
    expect needed == Int(sets) * account.sheet.per_booklet
    expect finished_after(account.route, steps, fresh_sheets, all => all) >= needed
    expect finished_after(account.route, steps, fresh_sheets, all => rng.below(all + 1)) >= needed
    if fresh_sheets > 0 {
      expect finished_after(account.route, steps, fresh_sheets - 1, all => all) < needed
    }
  }
}

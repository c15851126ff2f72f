import ./helpers { allowing, job_from, ticket_for, with_binding }
import ./pile { Outcome }
import ./reprint
import ./route { Route }
import ./allowance { Allowance }
import ./waste { Share }

fn sets_with(binding: Str, booklets: Int = 1000) -> Int? {
  plain = ticket_for(booklets, [helpers.sheet("leaf", [helpers.pass("print")])])
  try sets_for(ticket.parse(with_binding(binding, plain)))
}

test "the binder needs the fewest sets that leave the order" {
  expect sets_with(`{}`) == 1000
  expect sets_with(`{"setup": 10}`) == 1010
  expect sets_with(`{"setup": 10, "percent": 2}`) == 1031
  expect sets_with(`{"percent": 1.1}`, 989) == 1000
  expect sets_with(`{"percent": 0.01}`, 1) == 2
  expect sets_with(`{"percent": 99.99}`, 1) == 10_000
}

// The cover's folder has finished 40 and has 60 waiting. Its setup takes 5.
fn cover_plan(last_event: Str, sets: Count) -> SheetPlan {
  rows = """
    08:00 press run 0 7/cover/print; 09:00 press stop 25
    09:00 cutter run 0 7/cover/cut; 09:30 cutter stop 25
    10:00 folder run 0 7/cover/fold; 11:00 folder {last_event} 40
    """
  for_sheet(job_from(rows, allowing("fold", `{"setup": 5}`)).accounts[0], sets)
}

fn SheetPlan.feeds(self) -> List<Int> { @steps.map(step => step.feed) }

test "finished and waiting pieces are used first, and missing ones never" {
  expect cover_plan("stop", 40).feeds() == []
  expect cover_plan("stop", 95).feeds() == [60]
  expect cover_plan("stop", 96).feeds() == [1, 1, 61]
  expect cover_plan("empty", 95).feeds() == [15, 15, 60]
}

test "a running machine needs no setup only while its waiting pile covers the run" {
  expect cover_plan("read", 100).feeds() == [60]
  expect cover_plan("read", 101).feeds() == [2, 2, 66]
}

test "a running machine on the first pass needs no setup however long the run" {
  given = allowing("print", `{"setup": 30}`)
  start = "08:00 press run 0 7/inner/print; 09:00 press"
  expect for_sheet(job_from("{start} read 50", given).accounts[1], 100).fresh_sheets == 150
  expect for_sheet(job_from("{start} stop 50", given).accounts[1], 100).fresh_sheets == 180
}

test "a pass that has spoiled all its runs needs a percent, if it has to run" {
  rows = "08:00 press spoil 0 7/inner/print; 09:00 press stop 5"
  expect for_sheet(job_from(rows).accounts[0], 100).fresh_sheets == 25
  expect for_sheet(job_from(rows).accounts[1], 100) fails :all_spoiled(0)
  expect for_sheet(job_from(rows).accounts[1], 0).steps == []
  expect for_sheet(job_from(rows, allowing("print", `{"percent": 50}`)).accounts[1], 100).feeds()
    == [400]
}

fn inner_plan(allowance: Str, sets: Count) -> SheetPlan {
  for_sheet(job_from("08:00 press read 0", allowing("print", allowance)).accounts[1], sets)
}

test "there's a plan until its numbers are too large to count" {
  most = Int.max_value()
  expect sets_with("\{\"setup\": {most - 1000}}") == most
  expect sets_with("\{\"setup\": {most - 999}}") is none
  expect sets_with(`{"percent": 99.99}`, most / 2) is none

  expect inner_plan(`{"setup": 1}`, most / 2).fresh_sheets == most
  expect inner_plan(`{"setup": 2}`, most / 2) fails :too_large
  expect inner_plan(`{}`, most / 2 + 1) fails :too_large
  expect inner_plan(`{"percent": 50}`, most / 4).fresh_sheets == most - 3
  expect inner_plan(`{"percent": 50}`, most / 4 + 1) fails :too_large
}

test "with no allowance, each pass wastes its worst setup and its share so far" {
  job = job_from("""
    08:00 press setup 0 7/cover/print; 08:10 press run 40; 08:30 press stop 90
    08:40 press setup 90; 08:50 press run 125; 09:00 press stop 177
    09:00 cutter setup 0 7/cover/cut; 09:10 cutter run 2; 09:30 cutter stop 102
    10:00 folder setup 0 7/cover/fold; 10:10 folder run 10; 10:40 folder spoil 310
    11:00 folder stop 385
    """)

  // The folder needs 125 + 10 to finish 100, and has 15. Those 120 are 30 sheets, plus 2 and 40.
  expect for_sheet(job.accounts[0], 400).feeds() == [72, 32, 135]
}

type PassNumber = Int where 0 <= it <= 2

test "allowing for waste never asks for less, and asks for no more if there was none" (
  feeds: List<(PassNumber, u8, Outcome)>,
  needed: u16,
  setup: u8,
) {
  var route = Route([2, 3, 1])
  for (pass, count, outcome) in feeds { _ = route.feed(pass, count, outcome) }
  allow = Allowance { setup: Int(setup) }
  passes = route.piles.map(pile => ticket.Pass { name: "pass", cuts_into: pile.cuts_into, allow })
  account = Account {
    sheet: Sheet { name: "sheet", passes },
    route,
    sittings: [[], [], []],
    is_running: [false, false, false],
  }

  planned = for_sheet(account, needed) catch _ {
    expect route.piles.any(pile => pile.run_waste > 0 and pile.passed_on == 0)
    return
  }

  expect planned.fresh_sheets >= reprint.least(route, needed)
  if setup == 0 and route.piles.all(pile => pile.run_waste == 0) {
    expect planned.fresh_sheets == reprint.least(route, needed)
  }
}

// A slow model of one pass, which finds each number by counting up to it.
data Pass { waiting: u8, cuts_into: Cut, setup: u8, percent: Percent, is_running: Bool }
type Cut = Int where 1 <= it <= 4
type Percent = Int where 0 <= it <= 60
type Passes = List<Pass> where 1 <= it.size <= 4

fn Pass.stage(self) -> Stage {
  waste = Waste { setup: @setup, share: Share { spoiled: @percent, out_of: 100 } }
  Stage { waiting: @waiting, cuts_into: @cuts_into, waste, is_running: @is_running }
}

fn Pass.spoils(self, run: Int) -> Int { (run * @percent + 99) / 100 }

fn Pass.step(self, pass: Size, lacking: Int) -> Step {
  var pass_on = 0, run = 0
  while pass_on * @cuts_into < lacking { pass_on += 1 }
  while run - @spoils(run) < pass_on { run += 1 }
  setup_waste = if @is_running and (pass == 0 or run <= @waiting) { 0 } else { Int(@setup) }
  Step { pass, feed: setup_waste + run, setup_waste, run_waste: @spoils(run), pass_on }
}

test "a plan matches one that's found by counting up" (passes: Passes, finished: u8, needed: u8) {
  var steps = List<Step>(), lacking = Int(needed) - Int(finished)
  for at, pass in reverse passes {
    if lacking <= 0 { continue }
    steps.insert(0, pass.step(at, lacking))
    lacking = steps[0].feed - pass.waiting
  }

  expect work_back(passes.map(pass => pass.stage()), finished, needed)
    == SheetPlan { needed, fresh_sheets: max(lacking, 0), steps }
}

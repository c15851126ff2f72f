// Readings that only one of a machine's logs has.
import ./helpers { job_of, log }
import ./job { Job }

test "readings that are kept in a log of their own go by the counter" {
  events = log(
    "08:00 press setup 0 7/inner/print; 09:00 press run 40; 10:00 press stop 90",
    each("a", "z"),
  )
  readings = log("07:00 press read 0; 09:00 press read {each(38, 40, 43)}; 11:00 press read 90")
  rebuilt = job_of([events, readings, events])
  expect (rebuilt.leaves(), rebuilt.doubts) == (50, [])
}

test "a copy of a log without its readings changes nothing" {
  whole = "08:00 press run 100 7/inner/print; 12:00 press read 600; 12:00 press reset 0"
    + "; 13:00 press stop 200"
  events = log(whole.replace("; 12:00 press read 600", ""), each("a", "z"))
  rebuilt = job_of([events, log(whole)])
  expect (rebuilt.leaves(), rebuilt.doubts) == (700, [])
}

// Returns what's missing at the cutter and the folder, once 20 sheets and 20 pieces have been lost
// there and the cutter has logged these rows too.
fn missing_after(first: Str, second: Str) -> List<Int> {
  losses = """
    06:00 press run 0 7/cover/print; 07:00 press stop 25
    07:00 cutter run 0 7/cover/cut; 08:00 cutter empty 5; 08:00 folder empty 0 7/cover/fold
    """
  rebuilt = job_of([
    log(losses),
    log("08:30 cutter read 5; {first}; 10:00 cutter read 5", each("a", "z")),
    log("08:30 cutter read 5; {second}; 10:00 cutter read 5", "m"),
  ])
  expect rebuilt.doubts == []
  rebuilt.accounts[0].route.piles[1..].map(pile => pile.missing)
}

test "a `found` row that only one log has goes in like a reading, and isn't taken for one" {
  other = each("09:00 cutter read 5", "09:00 cutter run 5", "09:00 cutter stop 5 7/cover/cut")
  expect missing_after(other, "09:00 cutter found 5") == [0, 20]
  expect missing_after(other, "09:00 cutter found 5 7/cover/fold") == [20, 0]
  expect missing_after("09:00 cutter found 5", "09:00 cutter found 5 7/cover/fold") == [0, 0]
}

test "a `found` row stays after the change of pass that it follows in its own log" {
  change = "09:00 cutter setup 5 7/cover/fold"
  with_reads = "09:00 cutter read 5; {change}; 09:00 cutter read 5"
  expect missing_after("{change}; 09:00 cutter found 5", with_reads) == [20, 0]
}

test "a reading that could be on either side of a reset ends no run, and begins none" {
  base = each(0, 300, 90_000)
  events = log(
    "08:00 press run 100 7/inner/print; 12:00 press reset {base}; 14:00 press stop {base + 970}",
    each("a", "z"),
  )
  reading = each(600, base + 5)
  readings = log("11:00 press read 500; 12:00 press read {reading}; 13:00 press read {base + 900}")
  rebuilt = job_of([events, readings])
  expect rebuilt.leaves() == 400 + 70
  expect rebuilt.reasons().count(reason => reason is :order_unknown(_)) == 2
}

test "a reading from just before a counter was cleared isn't a run from zero" {
  rebuilt = job_of([
    log("08:00 press run 51000 7/inner/print; 11:00 press stop 51500; 12:00 press run 0", "a"),
    log("11:30 press read 51500; 12:00 press read 51500", "b"),
  ])
  expect (rebuilt.leaves(), rebuilt.reasons()) == (500, [:suspect_rise(:at_reset, 51_500)])
}

// One log has a reading of 900 in the minute that another starts work at 0.
fn start_beside_reading(before: Str, start: Str) -> Job {
  job_of([
    log("{before}; 09:00 press read 900; 11:00 press read 1100", each("a", "z")),
    log("{start}; 10:30 press stop 1100"),
  ])
}

test "a reading that may be from before a clearing for new work is doubted as at a logged reset" {
  before = "08:00 press {each("run 0", "run 30", "stop 900")} 7/cover/print"
  start = "09:00 press run 0 7/inner/print"
  cleared = start_beside_reading(before, start)
  with_reset = start_beside_reading(before, "09:00 press reset 0; {start}")
  expect cleared.accounts == with_reset.accounts
  expect cleared.reasons().count(reason => reason is :order_unknown(_)) == 2
}

test "a reading that's too low for the old counter goes after the clearing, and costs no whole run" {
  rebuilt =
    start_beside_reading("08:00 press stop 5000 8/flyer/print", "09:00 press run 0 7/inner/print")
  expect (rebuilt.leaves(), rebuilt.reasons()) == (200, [:suspect_rise(:at_reset, 900)])
}

test "a reading goes after a start at 0 if the machine had no other work in hand" {
  before = each(
    "08:00 press read 0",
    "08:00 press stop 0 8/flyer/print",
    "08:00 press setup 0 7/inner/print",
  )
  rebuilt = start_beside_reading(before, "09:00 press run 0 7/inner/print")
  expect (rebuilt.leaves(), rebuilt.doubts) == (1100, [])
}

test "a short log's reading, or one at the machine's first time, may be the old counter's" {
  start = "09:00 press run 0 7/inner/print"
  (events, readings) = each(
    ("08:00 press run 0 8/flyer/print; {start}", "09:00 press read 5000"),
    (start, "09:00 press read 5000"),
    (start, "09:00 press read 5000; 10:00 press read 120"),
    ("{start}; 09:30 press run 0 8/flyer/print", "09:00 press read 5000; 10:00 press read 120"),
  )
  rebuilt = job_of([log(events, each("a", "z")), log(readings)])
  expect rebuilt.leaves() == 0
  expect rebuilt.reasons().has(:order_unknown(0))
}

fn Job.printed(self) -> List<Int> { @accounts.map(account => account.route.piles[0].passed_on) }

// A press changes from covers to leaves at 09:00, and is read in that minute before and after.
// `fed` is what it feeds up to each of those three times, and by 10:00.
data Change { base: u8, fed: [u8; 4], has_stop: Bool, is_cleared: Bool }

fn Change.rows(self) -> List<Text> {
  [a, b, c, d] = @fed.map(count => Int(count)) else panic("there are four")
  old_end = @base + a + b
  start = if @is_cleared { 0 } else { old_end }
  [
    "08:00 press run {@base} 7/cover/print",
    "09:00 press read {@base + a}",
    "09:00 press {if @has_stop { "stop" } else { "read" }} {old_end}",
    "09:00 press run {start} 7/inner/print",
    "09:00 press read {start + c}",
    "10:00 press stop {start + c + d}",
  ]
}

test "a log of one minute's readings gives what one log would, and no more if they span a 0" (
  change: Change,
  is_moved: [Bool; 6],
  has_earlier: Bool,
  has_later: Bool,
  cut: u8,
) {
  whole = copy change.rows()[if has_earlier { 0 } else { 1 }..if has_later { 6 } else { 5 }]
  var readings = List<Text>(), rest = List<Text>()
  for at, row in whole {
    if is_moved[at] and row.contains("read") { readings.push(row) } else { rest.push(row) }
  }

  // No program could tell a repeated row from an overlap.
  if readings.any(row => rest.has(row)) { return }

  // The other log may itself be cut in two in that minute.
  at = if has_earlier and has_later and rest.size > 3 { 2 + Int(cut) % (rest.size - 2) } else { 0 }
  halves: List<List<Text>> = if at < rest.size - 1 { [rest[..at], rest[at..]] } else { [rest] }
  rebuilt = job_of(logs_of(halves + [readings]))
  expected = job_of(logs_of([whole]))
  if not whole.has("09:00 press run 0 7/inner/print") {
    expect (rebuilt.printed(), rebuilt.doubts) == (expected.printed(), [])
  }

  for sheet, printed in rebuilt.printed() {
    expect printed <= Int(change.fed[2 * sheet]) + change.fed[2 * sheet + 1]
    expect printed == expected.printed()[sheet] or rebuilt.doubts.size > 0
  }
}

test "a short log's reading goes by the counter where one job's log ends and another's begins" {
  rebuilt = job_of([
    log("08:00 press run 0 7/inner/print; 09:00 press stop 1000", "a"),
    log("09:00 press {each("read 990", "found 990 8/flyer/print")}", each("0", "z")),
    log("09:00 press run 1000 8/flyer/print; 10:00 press stop 1500", "b"),
  ])
  expect (rebuilt.leaves(), rebuilt.doubts) == (1000, [])
}

test "a lone reading beside a reset is in an unknown order, so that the reset's jump isn't a run" {
  rebuilt = job_of([
    log("08:00 press run 100 7/inner/print", "a"),
    log("09:00 press read 90005", "b"),
    log("09:00 press reset 90000; 10:00 press read 90100; 11:00 press stop 90170", "c"),
  ])
  expect rebuilt.leaves() == 70
  expect rebuilt.reasons().count(reason => reason is :order_unknown(_)) == 2
}

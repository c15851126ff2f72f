// A stop and a start in different logs, and then rows whose order is unknown.
import ./helpers { job_of, log }
import ./job { Job }

// Returns true if the order is known when two logs that run side by side have these rows at 09:00.
fn is_ordered(first: Str, second: Str) -> Bool {
  logs = [first, second].map(rows => {
    tie = rows.split(';').map(row => "09:00 press {row}").join("; ")
    log("08:00 press read 5; {tie}; 10:00 press read 990", rows)
  })

  of_each_machine(logs)[0].all(row => row.is_order_known)
}

test is_ordered {
  "stop 900", "setup 900"                        => true
  "empty 900", "spoil 0 7/cover/print"           => true
  "stop 900; stop 900", "stop 900; run 900"      => true
  "stop 900", "setup 901"                        => false
  "stop 900", "setup 899"                        => false
  "stop 0", "setup 900"                          => false
  "stop 900", "setup 900; stop 900"              => false
  "stop 900; setup 900; stop 900", "setup 900"   => false
  "stop 900", "setup 900; run 900"               => false
  "stop 900; empty 900", "setup 900"             => false
  "stop 900 7/cover/print", "stop 900; run 900"  => false
  "read 900; stop 900", "setup 900"              => false
  "stop 900", "reset 0; setup 0"                 => false
  "run 900 7/cover/print", "run 900 8/card/fold" => false
}

// Which of a machine's logs has its earlier or later rows, if it has any.
type Holder = neither | first | second

fn Holder.rows_in(self, log: Holder, row: Str) -> List<Text> {
  if self == log { [row] } else { [] }
}

test "a stop and its start give what one log would, however little else their logs have" {
  (earlier, later) = (each(Holder.all), each(Holder.all))

  // These would be the halves of a log that has the start first.
  if (earlier, later) == (:second, :first) { return }

  counter = each(0, 500)
  opening = "08:00 press run 100 7/cover/print"
  stop = "09:00 press {each("stop", "empty")} 500"
  start = "09:00 press {each("setup", "run", "spoil")} {counter} 7/inner/print"
  closing = "10:00 press read {counter + 70}"
  first = earlier.rows_in(:first, opening) + [stop] + later.rows_in(:first, closing)
  second = earlier.rows_in(:second, opening) + [start] + later.rows_in(:second, closing)
  whole = (first + second).sorted_by(row => (row.first_bytes(5), row == start))
  expect job_of(logs_of([first, second])) == job_of(logs_of([whole]))
}

table Task | work: Str {
  inner    | "7/inner/print"
  cover    | "7/cover/print"
  flyer    | "8/flyer/print"
}

type Start = setup | run | spoil
type Stop = stop | empty
data Turn { task: Task, start: Start, stop: Stop, is_cleared: Bool, count: u8 }
type Turns = List<Turn> where it.size < 60

test "a log for each piece of work gives what one log would, though each change takes no time" (
  turns: Turns,
  names_are_reversed: Bool,
) {
  var whole = List<Row>(), by_task = List.filled(Task.all.size, List<Row>()), counter = 500
  for minute, turn in turns {
    if turn.is_cleared { counter = 0 }
    start = "08:{minute.zero_pad(2)} press {turn.start.name} {counter} {turn.task.work}"
    counter += turn.count
    stop = "08:{(minute + 1).zero_pad(2)} press {turn.stop.name} {counter}"
    rows = log(
      "{start}; {stop}",
      "{if names_are_reversed { 9 - Int(turn.task) } else { Int(turn.task) }}",
    )
    whole += rows
    by_task[Int(turn.task)] += rows
  }

  expected = job_of([whole])
  expect expected.doubts == []
  expect job_of(by_task) == expected
  expect job_of(by_task.reversed() + by_task + [whole]) == expected
}

test "after changes in an unknown order, nothing counts until a row names the work" {
  rebuilt = job_of([
    log("07:00 press run 0 8/flyer/print; 08:00 press read 10", "a"),
    log("09:00 press run 10 7/inner/print", "b"),
    log("09:00 press setup 10 8/flyer/print", "c"),
    log("10:00 press run 50; 11:00 press run 75 7/inner/print; 12:00 press stop 80", "d"),
  ])
  expect rebuilt.leaves() == 5
  expect rebuilt.doubts.map(doubt => "{doubt}") == [
    "b:2: press counted 0 up to this row, whose order among others of that time is unknown.",
    "c:2: press counted 0 up to this row, whose order among others of that time is unknown.",
    "d:2: press counted 40 after rows whose order is unknown.",
    "d:3: press counted 25 after rows whose order is unknown.",
  ]
}

test "a jump isn't credited because the rows that take it back are in an unknown order" {
  ours = "08:00 press run 51000 7/inner/print; 08:30 press read 512000; 09:00 press stop 51500"
    + "; 11:00 press run 52000 7/inner/print; 12:00 press stop 52100"
  theirs = "09:00 press run 51500 8/flyer/print; 10:00 press stop 52000"
  rebuilt = job_of([log(ours, each("a", "z")), log(theirs)])
  expect rebuilt.leaves() == 100
  expect rebuilt.reasons().has(:suspect_rise(:taken_back, 461_000))
}

test "the rise after a reading that falls from rows of unknown order isn't credited" {
  event = each("reset", "run")
  events = "08:00 press run 50900 7/inner/print; 09:00 press {event} 51000"
    + "; 10:00 press run 5120 7/inner/print; 11:00 press stop 51500"
  readings = "08:30 press read 50950; 09:00 press read 51000 7/inner/print; 12:00 press read 51500"
  rebuilt = job_of([log(events, each("a", "z")), log(readings)])
  expect rebuilt.leaves() == 50
  expect rebuilt.reasons().has(:suspect_rise(:comes_back, 46_380))
}

test "a reading that may be from before a reset casts no doubt on the new counter's runs" {
  events = "08:00 press run 100 7/inner/print; 12:00 press reset 0; 14:00 press stop 900"
  readings = "11:00 press read 500; 12:00 press read 600; 13:00 press read 200"
  expect job_of([log(events, each("a", "z")), log(readings)]).leaves() == 400 + 700
}

test "a job change of unknown order casts no doubt on a later run, with or without a clearing" {
  (base, start) = (each(0, 100), each(0, 600))
  ending = each("stop 600", "read 590; 10:00 press stop 600", "stop 600; 10:00 press empty 600")
  theirs =
    "09:00 press run {base} 8/flyer/print; 10:00 press {ending}; 13:00 press read {start + 1100}"
  ours = "08:00 press read 0; 10:00 press setup {start} 7/inner/print; 10:00 press run {start + 5}"
    + "; 10:30 press run {start + 100} 7/inner/print; 12:00 press stop {start + 1100}"
  expect job_of([log(theirs, each("a", "z")), log(ours)]).leaves() == 1000
}

// The cutter logs `empty`, and another log has this event for another pass at the same time.
fn empty_beside(event: Str) -> Job {
  job_of([
    log("07:00 press run 0 7/cover/print; 08:00 press stop 25", "a"),
    log("08:30 cutter run 0 7/cover/cut; 09:00 cutter empty 0; 10:00 cutter read 0", "b"),
    log("08:45 cutter read 0; 09:00 cutter {event} 0 7/cover/fold; 10:00 cutter read 0", "c"),
  ])
}

test "an empty pile belongs to the pass that ends, and not the one that starts then" {
  rebuilt = empty_beside("run")
  expect rebuilt.accounts[0].route.piles.map(pile => pile.missing) == [0, 25, 0]
  expect rebuilt.reasons() == []
}

test "an empty pile isn't put down to a pass that's only a guess" {
  rebuilt = empty_beside("stop")
  expect rebuilt.accounts[0].route.piles.map(pile => pile.missing) == [0, 0, 0]
  expect rebuilt.reasons() == [:order_unknown(0), :order_unknown(0)]
}

test "a `found` isn't put down to a pass that's only a guess, but takes effect if it names one" {
  (work, missing) = each(("", 25), ("7/cover/cut", 0))
  rebuilt = job_of([
    log("07:00 press run 0 7/cover/print; 08:00 press stop 25", "a"),
    log("08:30 cutter empty 0 7/cover/cut; 09:00 cutter run 0 7/cover/fold", each("b", "d")),
    log("08:45 cutter read 0; 09:00 cutter found 0 {work}; 09:00 cutter stop 0", "c"),
  ])
  expect rebuilt.accounts[0].route.piles[1].missing == missing
}

test "an `empty` that names its pass takes effect, whichever log has it and whatever is beside it" {
  events = ["setup", "run", "spoil", "stop", "empty", "read", "reset"]
  work = each("", "7/cover/cut", "7/cover/fold", "8/flyer/cut")
  other = "09:00 cutter {each(events)} {each(0, 5)} {work}"
  (earlier, later) = (each(Holder.all), each(Holder.all))
  logs = [(Holder.first, "09:00 cutter empty 5 7/cover/cut"), (Holder.second, other)].map(
    ((own, row)) => {
      earlier.rows_in(own, "08:30 cutter read 5")
        + [row]
        + later.rows_in(own, "10:00 cutter read 5")
    }
  )

  start =
    log("07:00 press run 0 7/cover/print; 08:00 press stop 25; 08:00 cutter run 5 7/cover/cut")
  expect job_of([start] + logs_of(logs)).accounts[0].route.piles[1].missing == 25
}

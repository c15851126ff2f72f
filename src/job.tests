import ./helpers { job_from, job_of, log }

fn Job.finished(self) -> List<Int> { @accounts.map(account => account.route.finished) }
fn Job.messages(self) -> List<Text> { @doubts.map(doubt => "{doubt}") }

test "each sheet is followed from machine to machine" {
  job = job_from("""
    08:00 press run 0 7/cover/print; 09:00 press run 25 7/inner/print; 10:00 press stop 175
    09:00 cutter setup 0 7/cover/cut; 09:05 cutter run 1; 09:30 cutter stop 25
    10:00 folder run 0 7/cover/fold; 11:00 folder empty 90
    """)
  expect job.finished() == [90, 150]
  expect job.accounts[0].route.piles.map(pile => pile.missing) == [0, 0, 6]
  expect job.messages() == []
}

test "a pile that skips the cutter isn't finished" {
  job = job_from("""
    08:00 press run 0 7/cover/print; 09:00 press stop 25
    10:00 folder run 0 7/cover/fold; 11:00 folder stop 25
    """)
  expect job.finished() == [0, 0]
  expect job.messages() == ["log:5: folder counted 25 more than was waiting at cover / fold."]
}

test "work that isn't on the ticket is doubted, in the order of the log" {
  job = job_from("""
    08:00 press run 0 7/covr/print; 09:00 press run 25 7/inner/fold; 10:00 press stop 30
    07:00 cutter run 9 7/cover/cut; 07:30 cutter stop 3
    """)
  expect job.finished() == [0, 0]
  expect job.messages() == [
    "log:3: press counted 25 for covr / print, which isn't on the ticket.",
    "log:4: press counted 5 for inner / fold, which isn't on the ticket.",
    "log:6: cutter had its counter go back, so what it fed since its last reading is unknown.",
  ]
}

test "counts are refused only when they're too large to add up" {
  most = Int.max_value()
  once = "08:00 a run 0 7/inner/print; 09:00 a stop {most}"
  expect job_from(once).finished() == [0, most]
  expect job_from("{once}; {once.replace(" a ", " b ")}") fails TooManyPieces { sheet: "inner" }
  expect job_from(once.replace("inner", "cover")) fails TooManyPieces { sheet: "cover" }
}

test "each doubt about a reset or a change of pass says what it left out" {
  job = job_from("""
    08:00 press run 100 7/inner/print; 09:00 press reset 0; 09:00 press read 1500
    10:00 press stop 1530 7/cover/print
    """)
  expect job.finished() == [0, 0]
  expect job.messages() == [
    "log:3: press was reset while working, so what it fed since its last reading is unknown.",
    "log:4: press counted 1,500 at the very time of a reset.",
    "log:5: press counted 30, but began on one pass and ended on another.",
  ]
}

fn Job.running(self) -> List<Text> {
  var names = List<Text>()
  for account in @accounts {
    for at, pass in account.sheet.passes {
      if account.is_running[at] { names.push("{account.sheet.name}/{pass.name}") }
    }
  }

  names
}

test "a machine is left running if its log ends in a run or a jam, whatever readings follow" {
  start = each("run", "spoil")
  last = each("read 5", "reset 0", "found 5 7/cover/cut")
  expect job_from("08:00 a {start} 0 7/inner/print; 09:00 a {last}").running() == ["inner/print"]
}

test "a machine isn't left running once it has stopped, begun a setup or turned to other work" {
  last = each("stop 5", "empty 5", "setup 5", "read 5 7/cover/print", "run 5 8/inner/print")
  expect job_from("08:00 a run 0 7/inner/print; 09:00 a {last}").running() == []
}

test "a pass is left running if one machine is, though another has stopped there" {
  job = job_from("""
    08:00 a run 0 7/cover/print; 08:00 b run 0 7/cover/print; 09:00 b stop 5
    09:00 c run 0 7/cover/fold
    """)
  expect job.running() == ["cover/print", "cover/fold"]
}

test "a machine isn't taken to be running on a guess at the order of its rows" {
  logs: List<List<Row>> = [log("09:00 a run 7 7/inner/print", "one"), log("09:00 a stop 5", "two")]
  expect job_of(each(logs, logs.reversed())).running() == []
}

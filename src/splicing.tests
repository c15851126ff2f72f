// Logs that were cut from one.
import ./helpers { job_of, log }
import ./job { Job }

fn places(take logs: List<List<Row>>) -> List<Text> {
  of_each_machine(logs).map(rows => rows.map(row => "{row.place}").join(" "))
}

test "a reading stays before the reset that opens the next log" {
  morning = log("08:00 press run 0; 12:00 press read 500", "z")
  afternoon = log("12:00 press reset 0; 12:00 folder read 9; 13:00 press stop 40", "a")
  expect places([afternoon, [], morning]) == ["a:3", "z:2 z:3 a:2 a:4"]
}

test "rows that two logs share are taken once" {
  first = log("08:00 press run 0; 09:00 press read 500; 09:00 press reset 0", "a")
  second = log("09:00 press read 500; 09:00 press reset 0; 10:00 press stop 40", "b")
  expect places([first, second, first]) == ["a:2 a:3 a:4 b:4"]
}

test "a restart within a minute isn't taken for an overlap" {
  rows = log("08:00 press run 5; 08:00 press stop 5; 08:00 press run 5", "a")
  expect places([rows, rows]) == ["a:2 a:3 a:4"]
}

test "another machine's rows don't move a reset ahead of its reading" {
  morning = log("08:00 press run 100 7/inner/print; 12:00 press read 600", each("a", "z"))
  top = each("", "07:00 folder read 9; ")
  afternoon = log("{top}12:00 press reset 90000; 13:00 press stop 90200", "m")
  rebuilt = job_of(if each(true, false) { [morning, afternoon] } else { [afternoon, morning] })
  expect (rebuilt.leaves(), rebuilt.doubts) == (700, [])
}

test "a restart that opens the next log isn't taken for an overlap" {
  first = log("07:00 press read 5; 08:00 press run 5; 08:00 press stop 5", "a")
  second = log("08:00 press run 5; 09:00 press stop 9", "b")
  expect places([first, second]) == ["a:2 a:3 a:4 b:2 b:3"]
}

test "a log of one minute goes between the log that ends then and the one that begins" {
  first = log("08:00 press run 0; 09:00 press read 500", "c")
  second = log("09:00 press reset 0", "b")
  third = log("09:00 press spoil 0; 10:00 press stop 40", "a")
  expect places([third, second, first]) == ["c:2 c:3 b:2 a:2 a:3"]
  expect places([second, first]) == ["c:2 c:3 b:2"]
  expect places([third, second]) == ["b:2 a:2 a:3"]
}

test "a short log that no rule for readings or stops places is taken as cut from the other" {
  ours = "08:00 press run 5000 7/inner/print; 09:00 press stop 6000"
  started = job_of([log(ours, each("a", "z")), log("08:00 press run 5000 8/flyer/print")])
  expect (started.leaves(), started.doubts) == (1000, [])

  read = "08:00 press run 100 7/inner/print; 09:00 press read 600"
  last = each("reset 0", "run 0 8/flyer/print")
  ended = job_of([log(read, each("a", "z")), log("09:00 press {last}")])
  expect (ended.leaves(), ended.doubts) == (500, [])
}

test "cutting a cleared counter's reading off the end of its log loses no run" {
  run = "08:00 press run 100 7/inner/print; 09:00 press stop 500"
  rebuilt = job_of([log(run, each("a", "z")), log("09:00 press read 0")])
  expect (rebuilt.leaves(), rebuilt.doubts) == (400, [])
}

test "cutting a `found` off the end of its log doesn't give it to the pass before" {
  losses = """
    06:00 press run 0 7/cover/print; 07:00 press stop 25; 08:00 folder empty 0 7/cover/fold
    07:00 cutter run 0 7/cover/cut; 08:00 cutter empty 5; 09:00 cutter setup 5 7/cover/fold
    """
  rebuilt = job_of([log(losses, each("a", "z")), log("09:00 cutter found 5")])
  expect rebuilt.accounts[0].route.piles.map(pile => pile.missing) == [0, 20, 0]
}

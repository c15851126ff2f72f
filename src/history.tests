import ./helpers { log, ticket_text }
import ./job { Job }
import ./ticket

fn places(take logs: List<List<Row>>) -> List<Text> {
  of_each_machine(logs).map(rows => rows.map(row => "{row.place}").join(" "))
}

fn job_of(take logs: List<List<Row>>) -> Job { job.rebuild(ticket.parse(ticket_text), logs) }
fn Job.leaves(self) -> Int { @accounts[1].route.finished }

test "a reading stays before the reset that opens the next log" {
  morning = log("08:00 press run 0; 12:00 press read 500", "z")
  afternoon = log("12:00 press reset 0; 12:00 folder read 9; 13:00 press stop 40", "a")
  expect places([afternoon, [], morning]) == ["a:3", "z:2 z:3 a:2 a:4"]
}

test "rows that two logs share are taken once" {
  first = log("08:00 press run 0; 09:00 press read 500; 09:00 press reset 0", "a")
  second = log("09:00 press read 500; 09:00 press reset 0; 10:00 press stop 40", "b")
  expect places([first, second, first]) == ["a:2 a:3 a:4 b:4"]
}

test "a restart within a minute isn't taken for an overlap" {
  rows = log("08:00 press run 5; 08:00 press stop 5; 08:00 press run 5", "a")
  expect places([rows, rows]) == ["a:2 a:3 a:4"]
}

test "another machine's rows don't move a reset ahead of its reading" {
  morning = log("08:00 press run 100 7/inner/print; 12:00 press read 600", each("a", "z"))
  top = each("", "07:00 folder read 9; ")
  afternoon = log("{top}12:00 press reset 90000; 13:00 press stop 90200", "m")
  rebuilt = job_of(if each(true, false) { [morning, afternoon] } else { [afternoon, morning] })
  expect (rebuilt.leaves(), rebuilt.doubts) == (700, [])
}

test "a restart that opens the next log isn't taken for an overlap" {
  first = log("07:00 press read 5; 08:00 press run 5; 08:00 press stop 5", "a")
  second = log("08:00 press run 5; 09:00 press stop 9", "b")
  expect places([first, second]) == ["a:2 a:3 a:4 b:2 b:3"]
}

test "a log of one minute goes between the log that ends then and the one that begins" {
  first = log("08:00 press run 0; 09:00 press read 500", "c")
  second = log("09:00 press reset 0", "b")
  third = log("09:00 press spoil 0; 10:00 press stop 40", "a")
  expect places([third, second, first]) == ["c:2 c:3 b:2 a:2 a:3"]
  expect places([second, first]) == ["c:2 c:3 b:2"]
  expect places([third, second]) == ["b:2 a:2 a:3"]
}

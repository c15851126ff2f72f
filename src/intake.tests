import ./helpers { counting, job_from }
import ./job { Job }

fn Job.finished(self) -> List<Int> { @accounts.map(account => account.route.finished) }
fn Job.messages(self) -> List<Text> { @doubts.map(doubt => "{doubt}") }

// A cover is printed on both sides, and the cutter counts what comes out.
fn counted_job(shorthand: Str) -> Job {
  job_from(shorthand, counting("print", 2, counting("cut", 4)))
}

test "each pass's rises are divided by its own number, on any machine" {
  job = counted_job("""
    08:00 a setup 7 7/cover/print; 08:10 a run 13; 08:20 a spoil 63; 08:30 a run 67 7/cover/cut
    09:00 a run 147 7/cover/fold; 10:00 a stop 227
    """)
  piles = job.accounts[0].route.piles
  expect piles.map(pile => (pile.setup_waste, pile.run_waste, pile.passed_on))
    == [(3, 2, 25), (0, 0, 20), (0, 0, 80)]
  expect job.messages() == []
}

test "doubts give the counter's numbers" {
  job = counted_job("""
    08:00 a run 0 7/cover/print; 09:00 a stop 50; 09:30 a read 57
    10:00 b run 0 7/cover/cut; 11:00 b run 143 7/inner/cut; 12:00 b stop 152
    """)
  expect job.accounts[0].route.piles.map(pile => pile.passed_on) == [25, 25, 0]
  expect job.messages() == [
    "log:4: a counted 7 outside any setup or run.",
    "log:6: b counted 40 more than was waiting at cover / cut.",
    "log:6: b counted 3 beyond a whole number of pieces at cover / cut.",
    "log:7: b counted 9 for inner / cut, which isn't on the ticket.",
  ]
}

test "a reading or a pause part way through a piece doesn't lose it" {
  between = each(
    "09:00 a read 101",
    "09:00 a read 1; 09:10 a run 102 7/inner/print; 09:20 a found 103 7/cover/cut",
    "09:00 a stop 101; 09:30 a run 101",
    "09:00 a setup 101; 09:30 a run 101",
  )
  job = counted_job("08:00 a run 0 7/inner/print; {between}; 10:00 a stop 200")
  expect job.finished() == [0, 100]
  expect job.messages() == []
}

test "parts of two different pieces don't make one" {
  rest = each(
    "09:00 a stop 101; 09:00 b run 101 7/inner/print; 10:00 b stop 200",
    "09:00 a run 101 8/flyer/print; 09:30 a run 301 7/inner/print; 10:00 a stop 400",
    "09:00 a spoil 101; 09:30 a run 103; 10:00 a stop 202",
    "09:00 a read 101; 09:00 a reset 0; 10:00 a stop 99",
  )
  job = counted_job("08:00 a run 0 7/inner/print; {rest}")
  part = Reason.part_of_a_piece(Work { job: "7", sheet: "inner", pass: "print" }, 1)
  expect job.finished() == [0, 99]
  expect job.doubts.map(doubt => doubt.reason) == [part, part]
}

// What may come between two runs, and whether it leaves a piece that's part way through alone.
table Interlude  | rows: Str                                      | is_harmless: Bool {
  reading        | "read 3"                                       | true
  pause          | "stop 3"                                       | true
  idle_setup     | "setup 3"                                      | true
  idle_job       | "run 3 8/flyer/print"                          | true
  reset_in_place | "reset 3"                                      | false
  reset_and_back | "reset 0; reset 3"                             | false
  other_job      | "run 0 8/flyer/print; stop 3"                  | false
  other_sheet    | "run 0 7/cover/print; stop 3"                  | false
  turned_by_hand | "stop 3; read 0; read 3"                       | false
  there_and_back | "run 3 8/flyer/print; read 9; stop 9; reset 3" | false
  fell_and_rose  | "run 3 8/flyer/print; read 1; stop 3"          | false
}

test "a piece is finished just if the counter has stood still since it was begun" {
  between = [each(Interlude.all), each(Interlude.all)]
  var rows = "08:00 a run 0 7/inner/print; 08:01 a read 2; 08:02 a read 3"
  for minute, row in between.map(interlude => interlude.rows).join("; ").split(';').list() {
    rows += "; 09:0{minute} a {row}"
  }

  job = counted_job("{rows}; 10:00 a run 3 7/inner/print; 11:00 a stop 100")
  parts =
    job.doubts.count(doubt => doubt.reason is :part_of_a_piece(work, 1) and work.sheet == "inner")
  is_carried = between.all(interlude => interlude.is_harmless)
  expect (job.finished()[1], parts) == if is_carried { (50, 0) } else { (49, 2) }
}

test "part of a wasted piece, or of another pass's, doesn't finish a good one" {
  first = each("setup 0 7/inner/print", "spoil 0 7/inner/print", "run 0 7/cover/print")
  job = counted_job("08:00 a {first}; 09:00 a run 1 7/inner/print; 10:00 a stop 200")
  expect job.finished() == [0, 99]
  expect job.doubts.map(doubt => doubt.place.line) == [3, 4]
}

test "a part that's never finished is doubted at the row that left it over" {
  job = counted_job("""
    08:00 a run 0 7/inner/print; 08:10 a read 1; 08:20 a read 10; 08:30 a read 21; 08:40 a read 31
    """)
  expect job.finished() == [0, 15]
  expect job.messages() == ["log:5: a counted 1 beyond a whole number of pieces at inner / print."]
}

test "a piece that takes two counts still needs its paper" {
  job = counted_job("""
    08:00 a run 0 7/cover/print; 09:00 a run 2 7/cover/cut; 09:10 a read 9; 09:20 a stop 10
    """)
  expect job.accounts[0].route.piles[1].passed_on == 1
  expect job.messages() == ["log:5: a counted 4 more than was waiting at cover / cut."]
}

test "the pieces have to be few enough to add up, but the counters' rises needn't be" {
  most = Int.max_value()
  once = "08:00 a run 0 7/inner/print; 09:00 a stop {most}"
  expect counted_job("{once}; {once.replace(" a ", " b ")}").finished() == [0, most - 1]

  read_late = once.replace("; ", "; 08:30 a read {most - 1}; ")
  expect job_from(each(once, read_late), counting("print", most)).finished() == [0, 1]
}

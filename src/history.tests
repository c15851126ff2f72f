import random
import ./doubt { Reason }
import ./helpers { job_of, log }
import ./job { Job }

// The tests of history's parts share these three helpers.
fn Job.leaves(self) -> Int { @accounts[1].route.finished }
fn Job.reasons(self) -> List<Reason> { @doubts.map(doubt => doubt.reason) }

// Makes a log of each list that has any rows.
fn logs_of(lists: [List<Text>]) -> List<List<Row>> {
  lists.filter(rows => not rows.is_empty()).map(rows => log(rows.join("; "), rows[0]))
}

// Any rows at all, over four minutes, with so few readings that they often agree.
fn any_log(edit rng: random.Rng) -> List<Text> {
  events = ["setup", "run", "run", "stop", "empty", "found", "read", "read", "reset"]
  works = ["", "", "7/cover/print", "7/cover/cut", "7/inner/print", "8/flyer/print"]
  minutes = List.filled_by(1 + rng.below(5), _ => rng.below(4)).sorted()
  minutes.map(minute => {
    counter = rng.below(3) * 10 + minute * rng.below(2) * 20
    "08:0{minute} press {events[rng.below(events.size)]} {counter} {works[rng.below(works.size)]}"
  })
}

test "the logs' names, their order and extra copies of them change no account" (seed: u64) {
  var rng = random.new(seed)
  opening = "07:00 press run 0 7/cover/print; 07:30 press empty 9 7/cover/print"
  closing = "09:00 press run 15 7/inner/print; 10:00 press stop 200"
  texts = List.filled_by(2 + rng.below(3), _ => any_log(edit rng).join("; ")) + [opening, closing]
  var given = texts + texts.filter(_ => rng.below(3) == 0)
  rng.shuffle(edit given)

  // Each log is named for its place in the list, so shuffling renames them.
  named = [texts, given].map(list => List.filled_by(list.size, at => log(list[at], "{at}")))
  expect job_of(named[1].reversed()).accounts == job_of(named[0]).accounts
}

test "a copy of a log that has lost its seconds changes nothing" {
  exact = "08:00:05 press run 51000 7/inner/print; 12:00:10 press read 51500"
    + "; 12:00:10 press reset 0; 13:00:20 press stop 200"
  resaved = "08:00 press run 51000 7/inner/print; 12:00 press read 51500"
    + "; 12:00 press reset 0; 13:00 press stop 200"
  rebuilt = job_of([log(exact, each("a", "z")), log(resaved)])
  expect (rebuilt.leaves(), rebuilt.doubts) == (700, [])
}

test "a row with no seconds isn't taken to be the first of its minute" {
  events = log("08:00 press setup 0 7/inner/print; 09:00 press run 40; 13:00 press stop 900", "a")
  readings = log("08:59:30 press read 30; 09:00:10 press read 38; 13:00:10 press read 895", "b")
  rebuilt = job_of([events, readings])
  expect (rebuilt.leaves(), rebuilt.doubts) == (860, [])
}

test "a row with no seconds that's typed into a log that has them isn't the first of its minute" {
  rows = log("08:00 press run 0 7/inner/print; 09:00:20 press read 995; 09:00 press stop 1000")
  expect (job_of([rows]).leaves(), job_of([rows]).doubts) == (1000, [])
}

test "a reset with no seconds isn't the first of its minute, which would make old readings a run" {
  events = "08:00 press run 51000 7/inner/print; 12:00 press reset 0; 13:00 press stop 200"
  readings = """
    11:59:50 press read 51490; 12:00:10 press read 51500; 12:00:30 press read 51510
    12:00:50 press read 3; 12:01:10 press read 10
    """
  expect job_of([log(events, each("a", "z")), log(readings)]).leaves() == 490 + 190
}

test "seconds still order the rows of a minute in which the machine's all have them" {
  ours = "08:00 press run 0 7/inner/print; 09:00:10 press stop 500; 11:00 press read 900"
  theirs = "09:00:20 press run 500 8/flyer/print; 10:00 press stop 900; 09:00 folder read 0"
  rebuilt = job_of([log(ours, each("a", "z")), log(theirs)])
  expect (rebuilt.leaves(), rebuilt.doubts) == (500, [])
}

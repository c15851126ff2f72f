import ./helpers { job_from, log }

// A press is read every minute of one run.
fn readings(counters: [Int]) -> Text {
  var rows = "08:00 press run {counters[0]} 7/inner/print"
  for at in 1..counters.size { rows += "; 08:{at.zero_pad(2)} press read {counters[at]}" }
  rows
}

fn credited(counters: [Int]) -> Int { job_from(readings(counters)).accounts[1].route.finished }
fn messages(counters: [Int]) -> List<Text> { job_from(readings(counters)).doubts.map(d => "{d}") }

test "a counter that falls and comes back is credited with none of that" {
  expect credited([51_000, each(5120, 0), 51_500]) == 0
  expect messages([51_000, 5120, 51_500]) == [
    "log:3: press had its counter go back, so what it fed since its last reading is unknown.",
    "log:4: press counted 46,380 in getting back to a number that it fell from.",
  ]
}

test "a counter that jumps and goes back is credited with none of that" {
  expect credited([51_000, 512_000, 51_500]) == 0
  expect credited([51_000, 512_000, 512_000, 51_500]) == 0
  expect messages([51_000, 512_000, 51_500])[0]
    == "log:3: press counted 461,000 up to this row, but then went back."
}

test credited {
  [50_900, 51_000, 5120, 51_500, 51_600]  => 200
  [51_000, 5120, 5130, 51_500]            => 10
  [51_000, 5120, 51_000]                  => 0
  [51_000, 5120, 50_999]                  => 45_879
  [51_000, 100, 5000, 50, 5100, 5200]     => 5000
  [51_000, 5120, 512, 5130, 5140, 51_500] => 10
}

test "a slip while the machine is stopped doesn't start the next run" {
  rows = log("08:00 m stop 51000; 09:00 m run 5120; 10:00 m stop 51500")
  expect suspicions(rows) == [none, none, :comes_back]
}

test "a reset, or a stopped machine's counter at 0, isn't taken for a slip" {
  restart = each("09:30 m read 150; 10:00 m run 0", "09:30 m reset 20; 10:00 m run 20")
  rows = log("08:00 m run 0; 09:00 m stop 150; {restart}; 11:00 m stop 200")
  expect suspicions(rows).all(suspicion => suspicion is none)
}

type Steps = List<u8> where 2 <= it.size <= 20

test "one wrong reading never adds to a run" (steps: Steps, position: u8, wrong: u16) {
  var counters: List<Int> = [1000]
  for step in steps { counters.push(counters[counters.size - 1] + step) }
  counters[1 + Int(position) % (steps.size - 1)] = wrong
  expect credited(counters) <= steps.sum(step => Int(step))
}

import ./counter_log { Event }
import ./helpers { at, log }

// Each test's machine begins by running job 7 at 08:00, with 100 on its counter.
fn after_start(rows: Str) -> Activity {
  activity(log("08:00 m run 100 7/cover/front; {rows}"), "7")
}

fn Activity.counts(self) -> Text {
  @stretches.map(stretch => "{stretch.work.pass} {stretch.outcome.name} {stretch.rise}").join(", ")
}

fn Activity.reasons(self) -> List<Reason> { @doubts.map(doubt => doubt.reason) }

test "setup waste, good runs and spoilage are told apart" {
  seen = after_start("""
    09:00 m setup 200 7/cover/back; 09:10 m read 210; 09:20 m run 230
    09:30 m spoil 300; 09:40 m run 305; 10:00 m stop 400
    """)
  expect seen.counts()
    == "front good 100, back setup_waste 10, back setup_waste 20, "
      + "back good 70, back run_waste 5, back good 95"
  expect seen.reasons() == []
}

test "another job's pieces and doubts stay with that job" {
  seen = after_start("""
    09:00 m run 150 8/cover/front; 09:30 m read 900
    10:00 m run 20 7/cover/front; 11:00 m stop 50
    """)
  expect seen.counts() == "front good 50, front good 30"
  expect seen.reasons() == []
}

test "a stopped machine resumes its pass, even with its counter cleared" {
  seen = after_start("09:00 m stop 150; 10:00 m run 0; 11:00 m stop 30")
  expect seen.counts() == "front good 50, front good 30"
  expect seen.reasons() == []
}

test "a reset counts nothing, whichever way the counter jumps" {
  base = each(0, 150, 90_000)
  seen = after_start("09:00 m read 150; 09:00 m reset {base}; 10:00 m stop {base + 30}")
  expect seen.counts() == "front good 50, front good 30"
  expect seen.reasons() == []
}

test "a reset with no reading before it leaves a gap" {
  seen = after_start("09:00 m reset 5000; 10:00 m stop 5030")
  expect seen.counts() == "front good 30"
  expect seen.reasons() == [:reset_unread]
}

test "a counter that goes back was reset, though the log doesn't say so" {
  seen = after_start("09:00 m read 20; 10:00 m stop 50")
  expect seen.counts() == "front good 30"
  expect seen.reasons() == [:counter_fell]
}

test "a reading that's logged just after its reset isn't a run from zero" {
  seen = after_start("09:00 m reset 0; 09:00 m read 150; 10:00 m stop 30")
  expect seen.counts() == ""
  expect seen.reasons() == [:reset_unread, :suspect_rise(:at_reset, 150), :counter_fell]
}

test "a reset that's pasted into a log twice isn't a run from zero" {
  minute = "09:00 m read 150; 09:00 m reset 0; 09:00 m run 0"
  seen = after_start("{minute}; {minute}; 10:00 m stop 30")
  expect seen.counts() == "front good 50, front good 30"
  expect seen.reasons() == [:suspect_rise(:at_reset, 150)]
}

test "a stopped machine's clearing that's pasted into a log twice isn't a run from zero" {
  minute = "09:00 m stop 150; 09:00 m run 0"
  seen = after_start("{minute}; {minute}; 10:00 m stop 30")
  expect seen.counts() == "front good 50, front good 30"
  expect seen.reasons() == [:suspect_rise(:at_reset, 150)]
}

test "pieces that no pass can claim are doubted" {
  expect after_start("08:00 m stop 100; 09:00 m run 140").reasons() == [:counted_outside_work(40)]
  expect activity(log("07:00 m read 5; 08:00 m run 9 7/cover/front"), "7").reasons()
    == [:counted_outside_work(4)]

  seen = after_start("09:00 m read 150 8/cover/front; 10:00 m stop 900")
  expect seen.counts() == ""
  expect seen.reasons() == [:unannounced_change(50)]
}

test "an empty pile ends the run, and every row may name the work" {
  seen = after_start("09:00 m read 150 7/cover/front; 10:00 m empty 170; 11:00 m read 171")
  expect seen.counts() == "front good 50, front good 20"
  pass = Work { job: "7", sheet: "cover", pass: "front" }
  expect seen.notes == [PileNote { machine: "m", kind: :empty, pass, time: at("10:00") }]
}

fn Activity.found_at(self) -> List<Text> {
  @notes.filter(note => note.kind == :found).map(note => note.pass.pass)
}

test "a `found` row is for the pass that it names, or else the machine's own" {
  expect after_start("09:00 m found 150 7/cover/back").found_at() == ["back"]
  expect after_start("09:00 m stop 150; 09:30 m found 150").found_at() == ["front"]
  expect after_start("09:00 m found 150 8/cover/front").found_at() == []
  expect activity(log("09:00 m found 0; 10:00 m found 0 7/cover/back"), "7").found_at() == ["back"]
}

test "a `found` row is a plain reading, apart from the paper that it brings back" {
  work = each("", "7/cover/front", "7/cover/back", "8/flyer/front")
  rest = each("09:00 m read 150", "09:00 m stop 150", "09:00 m setup 150 8/flyer/front")
  reading = each(0, 150, 170)
  plain = after_start("{rest}; 09:30 m read {reading}; 10:00 m stop 200")
  seen = after_start("{rest}; 09:30 m found {reading} {work}; 10:00 m stop 200")
  expect Activity { ..seen, notes: seen.notes.filter(note => note.kind != :found) } == plain
}

table Task | work: Str {
  unnamed  | ""
  front    | "7/cover/front"
  back     | "7/cover/back"
  inner    | "7/inner/front"
  flyer    | "8/cover/front"
}

table Reading | counter: Int {
  zero        | 0
  low         | 40
  middle      | 900
  high        | 1100
}

data AnyRow { is_later: Bool, event: Event, reading: Reading, task: Task }
type AnyRows = List<AnyRow> where it.size < 60

test "clearing a counter as new work starts gives just what logging that reset does" (
  drawn: AnyRows,
) {
  var cleared = log("08:00 m run 900 7/cover/front"), with_resets = copy cleared
  var own = Task.front, minute = 0
  for number, any_row in drawn {
    AnyRow { is_later, event, reading, task } = any_row
    if is_later { minute += 1 }
    text = "08:{minute.zero_pad(2)} m {event.name} {reading.counter} {task.work}"
    row = Row { ..log(text)[0], place: Place { file: "log", line: number + 3 } }

    is_new_work = event is :setup | :run | :spoil and task != :unnamed and task != own
    if is_new_work and row.counter == 0 and cleared[number].counter > 0 {
      with_resets.push(Row { ..row, event: :reset, work: none })
    }

    if task != :unnamed and event != :found { own = task }
    cleared.push(row)
    with_resets.push(row)
  }

  expect activity(cleared, "7").unnumbered() == activity(with_resets, "7").unnumbered()
}

// Only the grouping of stretches into sittings matters, and not the number that each sitting has.
fn Activity.unnumbered(self) -> (Activity, List<Int>) {
  sittings = @stretches.chunks_by(stretch => stretch.sitting).map(sitting => sitting.size)
  (
    Activity { ..self, stretches: @stretches.map(stretch => Stretch { ..stretch, sitting: 0 }) },
    sittings,
  )
}

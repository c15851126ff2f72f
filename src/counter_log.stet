// Reads the machines' counter logs, and gathers each machine's rows in the order they happened.
import csv
import zone
import ./pile { Count }
import ./ticket { Name }

pub type Event =
  | setup  // What's fed from now on is setup waste.
  | run    // What's fed from now on is good.
  | spoil  // What's fed from now on is run waste.
  | stop   // Nothing should be fed from now on.
  | empty  // The machine has stopped, and there's no more paper to be found for this pass.
  | read   // Only a reading.
  | reset  // The counter has been set to this row's reading.

pub data Work { job: Name, sheet: Name, pass: Name }
pub data Place { file: Text, line: Int }

Place is Shown {
  fn text(self) -> Text { "{@file}:{@line}" }
}

// `time` is what the shop's clock showed, held as if that were UTC.
pub data Row {
  place: Place,
  time: Moment,
  machine: Name,
  event: Event,
  counter: Count,
  work: Work?,
}

pub data InvalidLog { message: Text }

data Cells {
  time: Text,
  machine: Name,
  event: Event,
  counter: Count,
  job: Name?,
  sheet: Name?,
  pass: Name?,
}

Cells is csv.Csv

pub fn parse(file: Str, text: Str) -> List<Row> {
  rows = read_rows(file, text) catch e {
    fail match e {
      InvalidLog(invalid) => invalid
      csv.ParseError(reason) => InvalidLog { message: "{reason}" }
      csv.RecordError(reason) => InvalidLog { message: "{reason}" }
    }
  }

  check_time_order(rows)
  rows
}

fn read_rows(file: Str, text: Str) -> List<Row> {
  var reader = csv.named_reader(text, ','), rows = List<Row>()
  reader.rename_columns(name => name.trim().lower_ascii())
  for column in csv.column_names<Cells>() {
    if not reader.names.has(column) { fail invalid_line(1, "there's no column called {column}") }
  }

  while reader.next() {
    if reader.row.all(cell => cell.is_blank()) { continue }
    cells = reader.decode<Cells>(csv.RecordOptions { trim_cells: true })
    rows.push(cells.to_row(Place { file, line: reader.line }))
  }

  rows
}

fn Cells.to_row(self, take place: Place) -> Row {
  time =
    parse_time(@time) else fail invalid_line(place.line, "expected a time such as 2027-01-04 08:30")
  work: Work? = match (@job, @sheet, @pass) {
    (some(job), some(sheet), some(pass)) => Work { job, sheet, pass }
    (none, none, none) => none
    else => fail invalid_line(place.line, "give all of job, sheet and pass, or none of them")
  }

  Row { place, time, machine: @machine, event: @event, counter: @counter, work }
}

fn parse_time(text: Str) -> Moment? {
  if not text.has(':') { return none }  // A date alone would be taken for midnight.
  local = try zone.LocalTime.read(text)
  local.date.at(local.time)
}

// Sorting would shuffle the readings of a machine whose clock was put back, and count some twice.
fn check_time_order(rows: [Row]) {
  var latest = Map<Text, Moment>()
  for row in rows {
    edit time = latest.get_or_insert(row.machine, row.time)
    if row.time < time {
      fail invalid_line(row.place.line, "this is earlier than the row before it for {row.machine}")
    }

    time = row.time
  }
}

fn invalid_line(line: Int, reason: Str) -> InvalidLog {
  InvalidLog { message: "line {line}: {reason}" }
}

// Returns each machine's rows in time order. The logs may overlap, and may come in any order.
pub fn histories(take logs: List<List<Row>>) -> List<List<Row>> {
  // Where one log ends in the minute that the next begins, the earlier log's rows go first.
  logs.retain(log => not log.is_empty())
  logs.sort_by(log => (log[0].time, log[0].place.file[..]))

  var by_machine = Map<Text, List<Row>>()
  for row in take without_overlap(logs) {
    machine = row.machine
    by_machine.get_or_insert(machine, []).push(row)
  }

  var machines = List<List<Row>>()
  for _, rows in take by_machine { machines.push(rows) }
  for edit rows in machines { rows.sort_by(row => row.time) }
  machines.sort_by(rows => rows[0].machine[..])

  machines
}

// Drops the rows that an earlier log has already given. A row that one log repeats is kept, since a
// machine can start, stop and start again within a minute.
fn without_overlap(take logs: List<List<Row>>) -> List<Row> {
  var rows = List<Row>(), kept = Map<Entry, Int>()
  for log in take logs {
    var seen = Map<Entry, Int>()
    for row in take log {
      entry: Entry = (row.machine, row.time, row.event, row.counter, row.work)
      seen.increment(entry)
      if seen[entry] > (kept.get(entry) else 0) {
        kept.increment(entry)
        rows.push(row)
      }
    }
  }

  rows
}

// What a row says, apart from where it was written.
type Entry = (Text, Moment, Event, Int, Work?)

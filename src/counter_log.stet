// Reads the machines' counter logs.
import csv
import zone
import ./pile { Count }
import ./ticket { Name, Sheet }

pub type Event =
  | setup  // What's fed from now on is setup waste.
  | run    // What's fed from now on is good.
  | spoil  // What's fed from now on is run waste.
  | stop   // Nothing should be fed from now on.
  | empty  // The machine has stopped, and there's no more paper to be found for this pass.
  | found  // A reading, and the paper that was missing at a pass has turned up.
  | read   // Only a reading.
  | reset  // The counter has been set to this row's reading.

pub data Work { job: Name, sheet: Name, pass: Name }

// The position of this work among the sheet's passes, if it's one of them.
pub fn Work.pass_of(self, sheet: Sheet) -> Size? {
  if @sheet != sheet.name { return none }
  sheet.passes.find_where(pass => pass.name == @pass)
}

pub data Place { file: Text, line: Int }

Place is Shown {
  fn text(self) -> Text { "{@file}:{@line}" }
}

// `time` is what the shop's clock showed, held as if that were UTC. `is_order_known` is false
// once merging has found rows of the same time in other logs, and can't tell which came first.
pub data Row {
  place: Place,
  time: Moment,
  has_seconds: Bool,
  machine: Name,
  event: Event,
  counter: Count,
  work: Work?,
  is_order_known: Bool = true,
}

pub fn Row.starts_work(self) -> Bool { @event is :setup | :run | :spoil }
pub fn Row.stops_work(self) -> Bool { @event is :stop | :empty }
pub fn Row.starts_or_stops(self) -> Bool { @starts_work() or @stops_work() }

// The work that the row says its machine is on. A `found` row only names the paper that turned up.
pub fn Row.machine_work(self) -> read Work? {
  if @event == :found { none } else { @work }
}

// The work that the row is for: what it names, or else its machine's `own`.
pub fn Row.work_or(self, own: read Work?) -> read Work? {
  if @work is some(named) { named } else { own }
}

pub data InvalidLog { message: Text }

data Cells {
  time: Text,
  machine: Name,
  event: Event,
  counter: Count,
  job: Name?,
  sheet: Name?,
  pass: Name?,
}

Cells is csv.Csv

pub fn parse(file: Str, text: Str) -> List<Row> {
  rows = read_rows(file, text) catch e {
    fail match e {
      InvalidLog(invalid) => invalid
      csv.ParseError(reason) => InvalidLog { message: "{reason}" }
      csv.RecordError(reason) => InvalidLog { message: "{reason}" }
    }
  }

  check_time_order(rows)
  rows
}

fn read_rows(file: Str, text: Str) -> List<Row> {
  var reader = csv.named_reader(text, ','), rows = List<Row>()
  check_one_line(reader.names, reader.line)
  reader.rename_columns(name => name.trim().lower_ascii())
  for column in csv.column_names<Cells>() {
    if not reader.names.has(column) { fail invalid_line(1, "there's no column called {column}") }
  }

  while reader.next() {
    check_one_line(reader.row, reader.line)
    if reader.row.all(cell => cell.is_blank()) { continue }
    cells = reader.decode<Cells>(csv.RecordOptions { trim_cells: true })
    rows.push(cells.to_row(Place { file, line: reader.line }))
  }

  rows
}

// CSV would take all the rows between two ditto marks for one cell.
fn check_one_line(cells: [Text], line: Int) {
  if cells.any(cell => cell.has('\n') or cell.has('\r')) {
    fail invalid_line(line, "a cell holds a line break, so look for a stray quotation mark")
  }
}

fn Cells.to_row(self, take place: Place) -> Row {
  time =
    parse_time(@time) else fail invalid_line(place.line, "expected a time such as 2027-01-04 08:30")
  work: Work? = match (@job, @sheet, @pass) {
    (some(job), some(sheet), some(pass)) => Work { job, sheet, pass }
    (none, none, none) => none
    else => fail invalid_line(place.line, "give all of job, sheet and pass, or none of them")
  }

  has_seconds = @time.count(":") > 1
  Row { place, time, has_seconds, machine: @machine, event: @event, counter: @counter, work }
}

fn parse_time(text: Str) -> Moment? {
  if not text.has(':') { return none }  // A date alone would be taken for midnight.
  local = try zone.LocalTime.read(text)
  local.date.at(local.time)
}

// Sorting would shuffle the readings of a machine whose clock was put back, and count some twice.
fn check_time_order(rows: [Row]) {
  var latest = Map<Text, Moment>()
  for row in rows {
    edit time = latest.get_or_insert(row.machine, row.time)
    earliest = if row.has_seconds { time } else { time.round_down(1m) }
    if row.time < earliest {
      fail invalid_line(row.place.line, "this is earlier than the row before it for {row.machine}")
    }

    time = max(time, row.time)
  }
}

fn invalid_line(line: Int, reason: Str) -> InvalidLog {
  InvalidLog { message: "line {line}: {reason}" }
}

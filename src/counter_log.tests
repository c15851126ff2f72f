import ./helpers { at, header }

fn refusal(text: Str) -> Text {
  _ = parse("log", text) catch e { return e.message }
  "accepted"
}

test "a spreadsheet's export is read by its column names" {
  text = "\u{feff}Machine, Time,Event,Counter,Job,Sheet,Pass,Note\r\n,,,,,,,\r\n"
    + "press 1,2027-01-04T08:30:00, setup ,120,7,cover,front,\"new plates, again\"\r\n"
  row = Row {
    place: Place { file: "log", line: 3 },
    time: at("08:30"),
    has_seconds: true,
    machine: "press 1",
    event: :setup,
    counter: 120,
    work: Work { job: "7", sheet: "cover", pass: "front" },
  }

  expect parse("log", text) == [row]
}

table BadRow    | cells: Str                              | reason: Str {
  date_alone    | "2027-01-04,press,run,1,,,"             | "expected a time"
  no_such_day   | "2027-02-30 08:00,press,run,1,,,"       | "expected a time"
  no_machine    | "2027-01-04 08:00,,run,1,,,"            | "machine"
  unknown_event | "2027-01-04 08:00,press,go,1,,,"        | "event"
  negative      | "2027-01-04 08:00,press,run,-1,,,"      | "counter"
  no_counter    | "2027-01-04 08:00,press,reset,,,,"      | "counter"
  no_pass       | "2027-01-04 08:00,press,run,1,7,cover," | "give all of job, sheet and pass"
  too_short     | "2027-01-04 08:00,press,run,1"          | "cells"
}

test "a bad row is refused with its line and the reason" {
  bad = each(BadRow.all)
  message = refusal("{header}\n{bad.cells}")
  expect message.contains("line 2") and message.contains(bad.reason)
}

test "a file that isn't a log isn't taken for an empty one" {
  expect refusal(each("", "hello")) == "line 1: there's no column called time"
  expect parse("log", header) == []
}

test "one machine's times can't go back" {
  rows = "{header}\n2027-01-04 09:00,press,read,1,,,\n2027-01-04 08:00,folder,read,2,,,"
  expect refusal(rows) == "accepted"
  expect refusal(rows.replace("folder", "press"))
    == "line 3: this is earlier than the row before it for press"
}

test "a row with no seconds may follow one of its minute that has them" {
  rows = "{header}\n2027-01-04 09:00:20,press,read,995,,,\n2027-01-04 09:00,press,stop,1000,,,"
  expect refusal(rows) == "accepted"
}

// The first and last second after 09:00 that each time could mean.
table Time   | clock: Str | first: Int | last: Int {
  rough      | "09:00"    | 0          | 59
  start      | "09:00:00" | 0          | 0
  end        | "09:00:59" | 59         | 59
  next_rough | "09:01"    | 60         | 119
  next_start | "09:01:00" | 60         | 60
}

test "a log is refused just if no moments that its times could mean are in order" {
  times = [each(Time.all), each(Time.all), each(Time.all)]
  var now = 0, is_possible = true, text: Text = header
  for time in times {
    now = max(now, time.first)
    if now > time.last { is_possible = false }
    text += "\n2027-01-04 {time.clock},press,read,1,,,"
  }

  expect (refusal(text) == "accepted") == is_possible
}

table Note | cell: Str {
  blank    | ""
  plain    | "jam"
  quoted   | "\"plates, again\""
  ditto    | "\""
  opening  | "\"see"
  closing  | "below\""
}

test "whatever its notes hold, a log is refused or gives a row for each line" (
  heading: Note,
  notes: List<Note>,
  is_crlf: Bool,
) {
  lines =
    ["{header},{heading.cell}"] + notes.map(note => "2027-01-04 08:00,m,read,1,,,,{note.cell}")
  rows = parse("log", lines.join(if is_crlf { "\r\n" } else { "\n" })) catch _ {
    expect (notes + [heading]).any(note => note is :ditto | :opening | :closing)
    return
  }

  expect rows.map(row => row.place.line) == List.filled_by(notes.size, number => number + 2)
}

test "a line break in any cell is refused, with the line where its row begins" {
  var lines: List<List<Text>> = [
    "{header},note".split(',').map(cell => copy cell),
    ["2027-01-04 08:00", "m", "run", "1", "7", "cover", "front", "jam"],
    List.filled(8, ""),
  ]
  (line, column) = (each(0..3), each(0..8))
  lines[line][column] = "\"{lines[line][column]}{each("\n", "\r\n", "\r")}\""
  blank_lines = each(0, 2)
  text = "\n".repeat(blank_lines) + lines.map(cells => cells.join(",")).join("\n")
  expect refusal(text).starts_with("line {blank_lines + line + 1}: a cell holds a line break")
}

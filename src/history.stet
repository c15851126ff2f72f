// Merges the logs into a history for each machine. Logs may overlap, and come in any order.
//
// Times put most rows in order. The care goes into a machine's rows that have the same time and are
// in different logs, since a reading on the wrong side of a reset would make its jump a run.
import ./counter_log { Row }

// The rows that one log has for one machine at one time, and whether that log has rows for the
// machine before and after them.
data Part { rows: [Row], has_earlier: Bool, has_later: Bool } where rows.size > 0

// Returns each machine's rows in the order that they happened.
pub fn of_each_machine(take logs: List<List<Row>>) -> List<List<Row>> {
  for edit log in logs { log.sort_by(row => (row.machine[..], row.time)) }

  var parts = List<Part>()
  for log in logs { parts += parts_of(log) }
  parts.sort_by(part => (part.rows[0].machine[..], part.rows[0].time, part.rows[0].place.file[..]))

  parts
    .chunks_by(part => part.rows[0].machine[..])
    .map(own => own.chunks_by(part => part.rows[0].time).flat_map(splice))
}

// `log` is sorted by machine and time.
fn parts_of(log: [Row]) -> List<Part> {
  var parts = List<Part>()
  for own in log.chunks_by(row => row.machine[..]) {
    groups = own.chunks_by(row => row.time)
    for at, rows in groups {
      parts.push(Part { rows, has_earlier: at > 0, has_later: at + 1 < groups.size })
    }
  }

  parts
}

// `parts` are of one machine at one time. A log that has earlier rows shows how that time began,
// and one that has later rows shows how it ended. Any other log's rows go between those.
fn splice(parts: [Part]) -> List<Row> {
  opening = longest(parts, part => part.has_earlier)
  closing = longest(parts, part => part.has_later)
  middle = longest(parts, part => {
    part.is_loose() and not includes(opening, part.rows) and not includes(closing, part.rows)
  })

  var rows = join(join(opening, middle), closing)
  for part in parts {
    if not includes(rows, part.rows) { rows = join(rows, part.rows) }
  }

  rows
}

fn Part.is_loose(self) -> Bool { not @has_earlier and not @has_later }

fn longest(parts: [Part], is_wanted: fn(Part) -> Bool) -> [Row] {
  var rows: [Row] = []
  for part in parts {
    if is_wanted(part) and part.rows.size > rows.size { rows = part.rows }
  }

  rows
}

// Puts `second` after `first`, and takes the rows where they overlap once.
fn join(first: [Row], second: [Row]) -> List<Row> {
  var overlap = min(first.size, second.size)
  while not includes_at(first, second[..overlap], first.size - overlap) { overlap -= 1 }
  first + second[overlap..]
}

fn includes(rows: [Row], some_rows: [Row]) -> Bool {
  for at in 0..=rows.size - some_rows.size {
    if includes_at(rows, some_rows, at) { return true }
  }

  false
}

fn includes_at(rows: [Row], some_rows: [Row], at: Int) -> Bool {
  if at < 0 or at > rows.size - some_rows.size { return false }
  for offset, row in some_rows {
    if not says_the_same(rows[at + offset], row) { return false }
  }

  true
}

// Both rows are of one machine at one time.
fn says_the_same(a: Row, b: Row) -> Bool {
  a.event == b.event and a.counter == b.counter and a.work == b.work
}

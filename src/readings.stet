// Puts a machine's readings of one time in by the counter, taking its logs to run side by side.
part of history

// Where a reading is from, if the counter was cleared at this time.
type Source = old_counter | cleared_counter | either

// The old counter can't be below its `last` reading, and may have reached any other. If that was 0,
// another 0 fits both.
fn source_of(row: Row, last: Int) -> Source {
  if row.counter < last {
    :cleared_counter
  } else if row.counter > 0 {
    :old_counter
  } else {
    :either
  }
}

// At a machine's first time, its counter could have stood anywhere from 0 up.
fn last_reading(before: [Row]) -> Int { before.last()?.counter else 0 }

// For logs that run side by side, and differ only in their readings. The counter shows where those
// go, unless it was reset.
fn with_readings(parts: [Part], before: [Row]) -> List<Row>? {
  claim if is_tie(parts) and result is some(rows) { has_just_the_rows(rows, parts) }
  claim if result is some(rows) and parts.any(part => part.rows.any(row => row.event == :reset)) {
    parts.any(part => part.rows == rows)
  }

  fullest = (try parts.max_by(part => fullness(part.rows))).rows
  events = events_of(fullest)
  known = Set.of(fullest.filter(is_reading).map(reading_key))

  var others = List<Row>()
  for done, part in parts {
    invariant every row in others { parts.any(earlier => earlier.rows.has(row)) }
    invariant if is_tie(parts) {
      every earlier in parts[..done] {
        every row in earlier.rows { has_copy(fullest, row) or others.has(row) }
      }
    }

    if not part.has_no_events_but(events) { return none }
    extra = part.rows.filter(row => is_reading(row) and not known.has(reading_key(row)))
    if not part.rows.all(is_reading) and extra.any(depends_on_events) { return none }
    others += extra
  }

  if others.is_empty() { return copy fullest }
  if not parts.all(part => only_rises(part.rows)) { return none }
  if may_precede_clearing(others, fullest, before) { return none }
  (others + fullest).sorted_by(row => row.counter)
}

// Ranks the logs, to choose the one that the others' readings are put into. Only readings can be
// put in, so above all it needs every event. Next come the `found` rows that can't be moved among
// those. Then the more rows it has, the fewer are left to the counter, which can't place any at a
// reset.
fn fullness(rows: [Row]) -> (Int, Int, Int) {
  (events_of(rows).size, rows.count(depends_on_events), rows.size)
}

// Returns true if the first event in `rows` begins other work at 0, and one of the readings could
// be the old counter's.
fn may_precede_clearing(readings: [Row], rows: [Row], before: [Row]) -> Bool {
  start = rows.first_where(row => not is_reading(row)) else return false
  if not start.starts_work() or start.counter > 0 or start.work is none { return false }
  last = last_reading(before)
  if not readings.any(row => source_of(row, last) == :old_counter) { return false }
  if before.is_empty() { return true }
  if before.last_where(row => row.machine_work() is not none)?.work == start.work { return false }

  // A counter that was at 0 can only have risen since if the machine was working.
  change = before.last_where(row => row.starts_or_stops())
  last > 0 or (change is some(row) and row.starts_work())
}

fn Part.has_no_events_but(self, events: [Row]) -> Bool {
  own = events_of(@rows)
  own.is_empty() or are_the_same(own, events)
}

// Such a row is for whichever pass its machine had, so it can't be moved among its log's events.
fn depends_on_events(row: Row) -> Bool { row.event == :found and row.work is none }

fn is_reading(row: Row) -> Bool {
  row.event == :found or (row.event == :read and row.work is none)
}

fn reading_key(row: Row) -> (Event, Int, Work?) { (row.event, row.counter, row.work) }
fn events_of(rows: [Row]) -> List<Row> { rows.filter(row => not is_reading(row)) }

fn has_reset(rows: [Row]) -> Bool { rows.any(row => row.event == :reset) }

fn only_rises(rows: [Row]) -> Bool {
  not has_reset(rows) and rows.map(row => row.counter).is_sorted()
}

// Merges the logs into a history for each machine. Logs may overlap, and come in any order.
//
// Times put most rows in order. The care goes into a machine's rows that have the same time and are
// in different logs, since a reading on the wrong side of a reset would make its jump a run.
part proofs/history

import ./counter_log { Row }

// The rows that one log has for one machine at one time, and whether that log has rows for the
// machine before and after them.
data Part { rows: [Row], has_earlier: Bool, has_later: Bool } where rows.size > 0

// Returns each machine's rows in the order that they happened.
pub fn of_each_machine(take logs: List<List<Row>>) -> List<List<Row>> {
  // No row is lost, and none is made up.
  claim are_all_in(old logs, result) and are_all_in(result, old logs)

  // Each history is one machine's, in time order, and no machine has two.
  claim every rows in result { is_history(rows) }
  claim every second in 0..result.size {
    every first in 0..second { result[first][0].machine != result[second][0].machine }
  }

  for done, edit log in logs {
    invariant logs.size == old logs.size
    invariant every at in 0..logs.size { is_permutation(logs[at], (old logs)[at]) }

    log.sort_by(row => (row.machine[..], row.time))
  }

  var parts = List<Part>()
  for done, log in logs {
    invariant are_parts_of(parts, logs[..done])

    parts += parts_of(log)
  }

  parts.sort_by(part => (part.machine(), part.time(), part.rows[0].place.file[..]))
  prove are_parts_of(parts, logs)
  prove are_parts_of(parts, old logs)
  histories(parts)
}

fn Part.machine(self) -> Str { @rows[0].machine }
fn Part.time(self) -> Moment { @rows[0].time }

// `log` is sorted by machine and time.
fn parts_of(log: [Row]) -> List<Part> {
  claim are_parts_of(result, [log])

  var parts = List<Part>()
  machines = log.chunks_by(row => row.machine[..])
  proof chunks_keep_items(log, row => row.machine[..])
  for done, own in machines {
    invariant are_parts_of(parts, machines[..done])

    parts += parts_of_machine(own)
  }

  parts
}

fn parts_of_machine(own: [Row]) -> List<Part> {
  proved require every row in own { row.machine == own[0].machine }
  claim are_parts_of(result, [own])

  groups = own.chunks_by(row => row.time)
  proof chunks_keep_items(own, row => row.time)
  var parts = List<Part>()
  for at, rows in groups {
    invariant are_parts_of(parts, groups[..at])

    parts.push(Part { rows, has_earlier: at > 0, has_later: at + 1 < groups.size })
  }

  parts
}

fn histories(parts: [Part]) -> List<List<Row>> {
  proved require are_in_order(parts) and every part in parts { part.is_uniform() }
  claim every part in parts {
    every row in part.rows {
      any rows in result { has_copy(rows, row) }
    }
  }

  claim every rows in result {
    every row in rows {
      any part in parts { has_copy(part.rows, row) }
    }
  }

  claim every rows in result { is_history(rows) }
  claim every second in 0..result.size {
    every first in 0..second { result[first][0].machine != result[second][0].machine }
  }

  machines = parts.chunks_by(part => part.machine())
  proof chunks_keep_items(parts, part => part.machine())
  proof machines_are_apart(parts)
  var found = List<List<Row>>()
  for done, own in machines {
    invariant found.size == done
    invariant every at, rows in found {
      is_history(rows)
        and has_just_the_rows(rows, machines[at])
        and rows[0].machine == machines[at][0].machine()
    }

    found.push(history_of(own))
  }

  found
}

fn history_of(own: [Part]) -> List<Row> {
  proved require own.size > 0 and are_in_order(own)
  proved require every part in own { part.is_uniform() and part.machine() == own[0].machine() }
  claim is_history(result)
    and has_just_the_rows(result, own)
    and result[0].machine == own[0].machine()

  ties = own.chunks_by(part => part.time())
  proof chunks_keep_items(own, part => part.time())
  proof chunks_keep_order(own, part => part.time(), (a, b) => a.time() <= b.time())
  var rows = List<Row>()
  for done, parts in ties {
    invariant every tie in ties[..done] {
      every part in tie {
        every row in part.rows { has_copy(rows, row) }
      }
    }

    invariant every row in rows {
      row.machine == own[0].machine() and any part in own { has_copy(part.rows, row) }
    }

    invariant every row in rows {
      every later in done..ties.size { row.time <= ties[later][0].time() }
    }

    invariant is_in_time_order(rows)

    prove is_tie(parts)
    merged = merge(parts)
    prove every row in merged {
      row.time == parts[0].time() and row.machine == own[0].machine()
    }

    rows += merged
  }

  prove has_copy(rows, own[0].rows[0])
  rows
}

// `parts` are of one machine at one time.
fn merge(parts: [Part]) -> List<Row> {
  claim if is_tie(parts) { has_just_the_rows(result, parts) }

  // No guess decides which side of a reset a reading is on. Either the rows are marked, or each log
  // has an unbroken piece of them, or they're all in one log in this order.
  claim if parts.any(part => part.rows.any(row => row.event == :reset)) {
    result.all(row => not row.is_order_known)
      or parts.all(part => is_piece(part, result))
      or parts.any(part => part.rows == result)
  }

  // A log that's cut in two at this time is put back together, however much the halves overlap. A
  // row that's logged twice at one time can't be told from an overlap, so that's left out.
  claim every whole: List<Row> {
    if has_no_repeats(whole) and are_halves(parts, whole) {
      whole.size == result.size and appear_at(result, whole, 0) and is_left_unmarked(result, parts)
    }
  }

  if parts.size == 1 { return parts[0].rows }
  splice(parts) else with_readings(parts) else in_unknown_order(parts)
}

// Takes each log for an unbroken excerpt. One that has earlier rows shows how this time began, and
// one that has later rows shows how it ended. There's room for one more between those, since
// nothing would say which of two came first.
fn splice(parts: [Part]) -> List<Row>? {
  claim if result is some(rows) {
    parts.all(part => is_piece(part, rows))
      and has_just_the_rows(rows, parts)
      and is_left_unmarked(rows, parts)
  }

  claim every whole: List<Row> {
    if has_no_repeats(whole) and are_halves(parts, whole) {
      result is some(rows) and whole.size == rows.size and appear_at(rows, whole, 0)
    }
  }

  opening = longest(parts, part => part.has_earlier)
  closing = longest(parts, part => part.has_later)
  middle = longest(parts, part => {
    part.is_loose() and not includes(opening, part.rows) and not includes(closing, part.rows)
  })

  first = join(opening, middle)
  rows = join(first, closing)
  prove every whole: List<Row> {
    if has_no_repeats(whole) and are_halves(parts, whole) {
      whole.size == rows.size and appear_at(rows, whole, 0)
    }
  } by {
    prove middle.is_empty() and first == opening
    halves_rejoin(whole, first, closing, rows)
  }

  if parts.all(part => part.is_excerpt_of(rows)) { rows } else { none }
}

fn Part.is_excerpt_of(self, whole: [Row]) -> Bool {
  claim result == is_piece(self, whole)

  match (@has_earlier, @has_later) {
    (true, true) => are_the_same(whole, @rows)
    (true, false) => includes_at(whole, @rows, 0)
    (false, true) => includes_at(whole, @rows, whole.size - @rows.size)
    (false, false) => includes(whole, @rows)
  }
}

// For logs that run side by side, and differ only in their readings. The counter shows where those
// go, unless it was reset.
fn with_readings(parts: [Part]) -> List<Row>? {
  claim if is_tie(parts) and result is some(rows) { has_just_the_rows(rows, parts) }
  claim if result is some(rows) and parts.any(part => part.rows.any(row => row.event == :reset)) {
    parts.any(part => part.rows == rows)
  }

  fullest = (try parts.max_by(part => (events_of(part.rows).size, part.rows.size))).rows
  events = events_of(fullest)
  known = Set.of(fullest.filter(is_reading).map(row => row.counter))

  var others = List<Row>()
  for done, part in parts {
    invariant every row in others { parts.any(earlier => earlier.rows.has(row)) }
    invariant if is_tie(parts) {
      every earlier in parts[..done] {
        every row in earlier.rows { has_copy(fullest, row) or others.has(row) }
      }
    }

    own = events_of(part.rows)
    if not own.is_empty() and not are_the_same(own, events) { return none }
    others += part.rows.filter(row => is_reading(row) and not known.has(row.counter))
  }

  if others.is_empty() { return copy fullest }
  if not parts.all(part => only_rises(part.rows)) { return none }
  (others + fullest).sorted_by(row => row.counter)
}

fn is_reading(row: Row) -> Bool { row.event == :read and row.work is none }
fn events_of(rows: [Row]) -> List<Row> { rows.filter(row => not is_reading(row)) }

fn only_rises(rows: [Row]) -> Bool {
  rows.all(row => row.event != :reset) and rows.map(row => row.counter).is_sorted()
}

fn in_unknown_order(parts: [Part]) -> List<Row> {
  claim has_just_the_rows(result, parts) and result.all(row => not row.is_order_known)

  var rows = List<Row>()
  guess = parts.sorted_by(part => (not part.has_earlier, part.has_later))
  for done, part in guess {
    invariant has_just_the_rows(rows, guess[..done])

    if not includes(rows, part.rows) { rows = join(rows, part.rows) }
  }

  rows.map(row => Row { ..row, is_order_known: false })
}

fn Part.is_loose(self) -> Bool { not @has_earlier and not @has_later }

fn longest(parts: [Part], is_wanted: fn(Part) -> Bool) -> [Row] {
  claim result.is_empty() or parts.any(part => is_wanted(part) and part.rows == result)
  claim every part in parts { not is_wanted(part) or part.rows.size <= result.size }

  var rows: [Row] = []
  for part in parts {
    if is_wanted(part) and part.rows.size > rows.size { rows = part.rows }
  }

  rows
}

// Puts `second` after `first`, and takes the rows where they overlap once.
fn join(first: [Row], second: [Row]) -> List<Row> {
  claim is_shortest_join(result, first, second)
  claim every row in result { first.has(row) or second.has(row) }

  var overlap = min(first.size, second.size)
  while not includes_at(first, second[..overlap], first.size - overlap) { overlap -= 1 }
  first + second[overlap..]
}

fn are_the_same(a: [Row], b: [Row]) -> Bool { a.size == b.size and includes_at(a, b, 0) }

fn includes(rows: [Row], some_rows: [Row]) -> Bool {
  claim result == any at in 0..rows.size + 1 { appear_at(rows, some_rows, at) }

  for at in 0..=rows.size - some_rows.size {
    if includes_at(rows, some_rows, at) { return true }
  }

  false
}

fn includes_at(rows: [Row], some_rows: [Row], at: Int) -> Bool {
  claim result == appear_at(rows, some_rows, at)

  if at < 0 or at > rows.size - some_rows.size { return false }
  for offset, row in some_rows {
    if not says_the_same(rows[at + offset], row) { return false }
  }

  true
}

fn says_the_same(a: Row, b: Row) -> Bool {
  a.event == b.event
    and a.counter == b.counter
    and a.work == b.work
    and a.time == b.time
    and a.machine == b.machine
}

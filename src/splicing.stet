// Puts a machine's rows of one time back together, taking its logs to have been cut from one.
part of history

// A short log has only this time for the machine.
fn Part.is_short(self) -> Bool { not @has_earlier and not @has_later }

// What the logs show of one time, if each is an unbroken excerpt of the machine's rows.
data Excerpts {
  opening: [Row],     // how the time began, from the logs that have earlier rows
  closing: [Row],     // how it ended, from those that have later rows
  longer: List<Row>,  // those two, joined
  short: List<Part>,  // the short logs, except those that only repeat some of `longer`
}

fn Excerpts.middle(self) -> [Row] { longest(@short, _ => true) }

fn excerpts_of(parts: [Part]) -> Excerpts {
  claim result.are_picked_from(parts)

  opening = longest(parts, part => part.has_earlier)
  closing = longest(parts, part => part.has_later)
  longer = join(opening, closing)
  short = parts.filter(part => part.is_short() and not includes(longer, part.rows))
  Excerpts { opening, closing, longer, short }
}

// Returns the one log that all the parts could have been cut from. There's room for one short log
// between the longer ones, since nothing would say which of two came first.
fn splice(parts: [Part], excerpts: Excerpts) -> List<Row>? {
  proved require excerpts.are_picked_from(parts)
  claim if result is some(rows) {
    parts.all(part => is_piece(part, rows))
      and has_just_the_rows(rows, parts)
      and is_left_unmarked(rows, parts)
      and excerpts.are_split_from(parts)
  }

  claim every whole: List<Row> {
    if has_no_repeats(whole) and are_halves(parts, whole) {
      result is some(rows) and whole.size == rows.size and appear_at(rows, whole, 0)
    }
  }

  claim every stop: Row, start: Row {
    if excerpts.short.is_empty() and is_handover(parts, stop, start) and result is some(rows) {
      is_cut_after(parts, start, stop) or has_stop_first(rows, stop, start)
    }
  }

  first = join(excerpts.opening, excerpts.middle())
  rows = join(first, excerpts.closing)
  prove every whole: List<Row> {
    if has_no_repeats(whole) and are_halves(parts, whole) {
      whole.size == rows.size and appear_at(rows, whole, 0)
    }
  } by {
    halves_rejoin(whole, first, excerpts.closing, rows)
  }

  if not parts.all(part => part.is_excerpt_of(rows)) { return none }
  proof longer_logs_are_joined(parts, excerpts, rows)
  prove every stop: Row, start: Row {
    if excerpts.short.is_empty() and is_handover(parts, stop, start) {
      is_cut_after(parts, start, stop) or has_stop_first(rows, stop, start)
    }
  } by {
    only_a_cut_puts_start_first(parts, excerpts.opening, excerpts.closing, rows, stop, start)
  }

  rows
}

fn Part.is_excerpt_of(self, whole: [Row]) -> Bool {
  claim result == is_piece(self, whole)

  match (@has_earlier, @has_later) {
    (true, true) => are_the_same(whole, @rows)
    (true, false) => includes_at(whole, @rows, 0)
    (false, true) => includes_at(whole, @rows, whole.size - @rows.size)
    (false, false) => includes(whole, @rows)
  }
}

fn longest(parts: [Part], is_wanted: fn(Part) -> Bool) -> [Row] {
  claim is_longest(result, parts, is_wanted)

  var rows: [Row] = []
  for part in parts {
    if is_wanted(part) and part.rows.size > rows.size { rows = part.rows }
  }

  rows
}

// Puts `second` after `first`, and takes the rows where they overlap once.
fn join(first: [Row], second: [Row]) -> List<Row> {
  claim is_shortest_join(result, first, second)
  claim every row in result { first.has(row) or second.has(row) }

  var overlap = min(first.size, second.size)
  while not includes_at(first, second[..overlap], first.size - overlap) { overlap -= 1 }
  first + second[overlap..]
}

fn are_the_same(a: [Row], b: [Row]) -> Bool { a.size == b.size and includes_at(a, b, 0) }

fn includes(rows: [Row], some_rows: [Row]) -> Bool {
  claim result == any at in 0..rows.size + 1 { appear_at(rows, some_rows, at) }

  for at in 0..=rows.size - some_rows.size {
    if includes_at(rows, some_rows, at) { return true }
  }

  false
}

fn includes_at(rows: [Row], some_rows: [Row], at: Int) -> Bool {
  claim result == appear_at(rows, some_rows, at)

  if at < 0 or at > rows.size - some_rows.size { return false }
  for offset, row in some_rows {
    if not says_the_same(rows[at + offset], row) { return false }
  }

  true
}

fn says_the_same(a: Row, b: Row) -> Bool {
  a.event == b.event
    and a.counter == b.counter
    and a.work == b.work
    and a.time == b.time
    and a.machine == b.machine
}

// Orders a machine's rows that have the same time and are in different logs. This takes care, since
// a reading on the wrong side of a reset would make its jump a run.
part of history

// `parts` are of one machine at one time, and `before` is its history until then. The first of the
// numbered rules that gives an order wins.
fn merge(parts: [Part], before: [Row]) -> List<Row> {
  claim if is_tie(parts) { has_just_the_rows(result, parts) }

  // No guess decides which side of a reset a reading is on. Either the rows are marked, or each log
  // has an unbroken piece of them, or they're all in one log in this order.
  claim if parts.any(part => part.rows.any(row => row.event == :reset)) {
    result.all(row => not row.is_order_known)
      or parts.all(part => is_piece(part, result))
      or parts.any(part => part.rows == result)
  }

  // A log that's cut in two at this time is put back together, however much the halves overlap. A
  // row that's logged twice at one time can't be told from an overlap, so that's left out.
  claim every whole: List<Row> {
    if has_no_repeats(whole) and are_halves(parts, whole) {
      whole.size == result.size and appear_at(result, whole, 0) and is_left_unmarked(result, parts)
    }
  }

  // One stop and one start that follows on from it are never left in an unknown order.
  claim every stop: Row, start: Row {
    if is_handover(parts, stop, start) { is_left_unmarked(result, parts) }
  }

  // The stop goes first, unless one log ends with the start and another begins with the stop.
  claim every stop: Row, start: Row {
    if is_handover(parts, stop, start) and not is_cut_after(parts, start, stop) {
      has_stop_first(result, stop, start)
    }
  }

  if parts.size == 1 { return parts[0].rows }

  excerpts = excerpts_of(parts)
  spliced = splice(parts, excerpts)

  // 1. The logs fit together as they were cut. A short log would fit between any others, so this
  // shows nothing if one adds rows.
  if excerpts.short.is_empty() and spliced is some(as_cut) { return as_cut }

  // 2. A stop goes before the start that follows on from it.
  if stop_then_start(parts) is some(rows) { return rows }

  counted = with_readings(sides_of(parts, excerpts, spliced), before)
  match (counted, spliced) {
    // 3. A short log stays as cut where going by the counter would do harm.
    (some(_), some(as_cut)) if could_move_found(parts, as_cut) => as_cut
    (some(by_counter), some(as_cut)) if puts_cleared_first(by_counter, as_cut, before) => as_cut

    // 4. Readings that only one log has go in by the counter.
    (some(by_counter), _) => by_counter

    // 5. A short log is taken as cut, unless that's a guess at where a reading goes.
    (none, some(as_cut)) if not guesses_at_reading(parts, excerpts, as_cut, before) => as_cut

    // 6. Nothing shows the order.
    (none, _) => in_unknown_order(parts, last_reading(before))
  }
}

// The logs to compare as running side by side. The two halves of a log that was cut count as one,
// except around a reset, where only a single log can show which side a reading is on.
fn sides_of(parts: [Part], excerpts: Excerpts, spliced: List<Row>?) -> List<Part> {
  proved require if spliced is some(rows) {
    has_just_the_rows(rows, parts) and excerpts.are_split_from(parts)
  }

  claim if parts.any(part => has_reset(part.rows)) { result == parts }
  claim if is_tie(parts) { is_tie(result) and have_the_same_rows(result, parts) }

  as_cut = spliced else return copy parts
  if excerpts.longer.is_empty() or has_reset(as_cut) { return copy parts }
  [Part { rows: excerpts.longer, has_earlier: true, has_later: true }] + excerpts.short
}

// Returns true if the counter allows the cut's order too, so that all it could do is give a `found`
// that names no pass to another pass.
fn could_move_found(parts: [Part], as_cut: [Row]) -> Bool {
  only_rises(as_cut)
    and parts.any(part => part.rows.all(is_reading) and part.rows.any(depends_on_events))
}

// Sorting by the counter puts a cleared counter's rows ahead of the old one's.
fn puts_cleared_first(by_counter: [Row], as_cut: [Row], before: [Row]) -> Bool {
  last = last_reading(before)
  source_of(by_counter[0], last) == :cleared_counter and source_of(as_cut[0], last) == :old_counter
}

// For logs whose readings the counter couldn't place. Returns true if the short log has nothing but
// readings, or if the logs differ only in readings and the cut would credit the old counter's to
// new work.
fn guesses_at_reading(parts: [Part], excerpts: Excerpts, as_cut: [Row], before: [Row]) -> Bool {
  events = events_of(excerpts.middle())
  if events.is_empty() { return true }

  from_first_event = as_cut[as_cut.find_where(row => not is_reading(row)) else as_cut.size..]
  may_precede_clearing(from_first_event.filter(is_reading), from_first_event, before)
    and parts.all(part => part.has_no_events_but(events))
}

// Where a reading is from, if the counter was cleared at this time.
type Source = old_counter | cleared_counter | either

// The old counter can't be below its `last` reading, and may have reached any other. If that was 0,
// another 0 fits both.
fn source_of(row: Row, last: Int) -> Source {
  if row.counter < last {
    :cleared_counter
  } else if row.counter > 0 {
    :old_counter
  } else {
    :either
  }
}

// At a machine's first time, its counter could have stood anywhere from 0 up.
fn last_reading(before: [Row]) -> Int { before.last()?.counter else 0 }

fn Part.has_no_events_but(self, events: [Row]) -> Bool {
  own = events_of(@rows)
  own.is_empty() or are_the_same(own, events)
}

// A short log has only this time for the machine.
fn Part.is_short(self) -> Bool { not @has_earlier and not @has_later }

// What the logs show of one time, if each is an unbroken excerpt of the machine's rows.
data Excerpts {
  opening: [Row],     // how the time began, from the logs that have earlier rows
  closing: [Row],     // how it ended, from those that have later rows
  longer: List<Row>,  // those two, joined
  short: List<Part>,  // the short logs, except those that only repeat some of `longer`
}

fn Excerpts.middle(self) -> [Row] { longest(@short, _ => true) }

fn excerpts_of(parts: [Part]) -> Excerpts {
  claim result.are_picked_from(parts)

  opening = longest(parts, part => part.has_earlier)
  closing = longest(parts, part => part.has_later)
  longer = join(opening, closing)
  short = parts.filter(part => part.is_short() and not includes(longer, part.rows))
  Excerpts { opening, closing, longer, short }
}

// Returns the one log that all the parts could have been cut from. There's room for one short log
// between the longer ones, since nothing would say which of two came first.
fn splice(parts: [Part], excerpts: Excerpts) -> List<Row>? {
  proved require excerpts.are_picked_from(parts)
  claim if result is some(rows) {
    parts.all(part => is_piece(part, rows))
      and has_just_the_rows(rows, parts)
      and is_left_unmarked(rows, parts)
      and excerpts.are_split_from(parts)
  }

  claim every whole: List<Row> {
    if has_no_repeats(whole) and are_halves(parts, whole) {
      result is some(rows) and whole.size == rows.size and appear_at(rows, whole, 0)
    }
  }

  claim every stop: Row, start: Row {
    if excerpts.short.is_empty() and is_handover(parts, stop, start) and result is some(rows) {
      is_cut_after(parts, start, stop) or has_stop_first(rows, stop, start)
    }
  }

  first = join(excerpts.opening, excerpts.middle())
  rows = join(first, excerpts.closing)
  prove every whole: List<Row> {
    if has_no_repeats(whole) and are_halves(parts, whole) {
      whole.size == rows.size and appear_at(rows, whole, 0)
    }
  } by {
    halves_rejoin(whole, first, excerpts.closing, rows)
  }

  if not parts.all(part => part.is_excerpt_of(rows)) { return none }
  proof longer_logs_are_joined(parts, excerpts, rows)
  prove every stop: Row, start: Row {
    if excerpts.short.is_empty() and is_handover(parts, stop, start) {
      is_cut_after(parts, start, stop) or has_stop_first(rows, stop, start)
    }
  } by {
    only_a_cut_puts_start_first(parts, excerpts.opening, excerpts.closing, rows, stop, start)
  }

  rows
}

fn Part.is_excerpt_of(self, whole: [Row]) -> Bool {
  claim result == is_piece(self, whole)

  match (@has_earlier, @has_later) {
    (true, true) => are_the_same(whole, @rows)
    (true, false) => includes_at(whole, @rows, 0)
    (false, true) => includes_at(whole, @rows, whole.size - @rows.size)
    (false, false) => includes(whole, @rows)
  }
}

// For logs that run side by side, and differ only in their readings. The counter shows where those
// go, unless it was reset.
fn with_readings(parts: [Part], before: [Row]) -> List<Row>? {
  claim if is_tie(parts) and result is some(rows) { has_just_the_rows(rows, parts) }
  claim if result is some(rows) and parts.any(part => part.rows.any(row => row.event == :reset)) {
    parts.any(part => part.rows == rows)
  }

  fullest = (try parts.max_by(part => fullness(part.rows))).rows
  events = events_of(fullest)
  known = Set.of(fullest.filter(is_reading).map(reading_key))

  var others = List<Row>()
  for done, part in parts {
    invariant every row in others { parts.any(earlier => earlier.rows.has(row)) }
    invariant if is_tie(parts) {
      every earlier in parts[..done] {
        every row in earlier.rows { has_copy(fullest, row) or others.has(row) }
      }
    }

    if not part.has_no_events_but(events) { return none }
    extra = part.rows.filter(row => is_reading(row) and not known.has(reading_key(row)))
    if not part.rows.all(is_reading) and extra.any(depends_on_events) { return none }
    others += extra
  }

  if others.is_empty() { return copy fullest }
  if not parts.all(part => only_rises(part.rows)) { return none }
  if may_precede_clearing(others, fullest, before) { return none }
  (others + fullest).sorted_by(row => row.counter)
}

// Returns true if the first event in `rows` begins other work at 0, and one of the readings could
// be the old counter's.
fn may_precede_clearing(readings: [Row], rows: [Row], before: [Row]) -> Bool {
  start = rows.first_where(row => not is_reading(row)) else return false
  if not start.starts_work() or start.counter > 0 or start.work is none { return false }
  last = last_reading(before)
  if not readings.any(row => source_of(row, last) == :old_counter) { return false }
  if before.is_empty() { return true }
  if before.last_where(row => row.machine_work() is not none)?.work == start.work { return false }

  // A counter that was at 0 can only have risen since if the machine was working.
  change = before.last_where(row => row.event is not :read | :found | :reset)
  last > 0 or (change is some(row) and row.starts_work())
}

// Ranks the logs, to choose the one that the others' readings are put into. Only readings can be
// put in, so above all it needs every event. Next come the `found` rows that can't be moved among
// those. Then the more rows it has, the fewer are left to the counter, which can't place any at a
// reset.
fn fullness(rows: [Row]) -> (Int, Int, Int) {
  (events_of(rows).size, rows.count(depends_on_events), rows.size)
}

// Such a row is for whichever pass its machine had, so it can't be moved among its log's events.
fn depends_on_events(row: Row) -> Bool { row.event == :found and row.work is none }

fn is_reading(row: Row) -> Bool {
  row.event == :found or (row.event == :read and row.work is none)
}

fn reading_key(row: Row) -> (Event, Int, Work?) { (row.event, row.counter, row.work) }
fn events_of(rows: [Row]) -> List<Row> { rows.filter(row => not is_reading(row)) }

fn has_reset(rows: [Row]) -> Bool { rows.any(row => row.event == :reset) }

fn only_rises(rows: [Row]) -> Bool {
  not has_reset(rows) and rows.map(row => row.counter).is_sorted()
}

// For a log that has a gap where another has the next job. A machine stops one thing before it
// starts another, unless a log shows otherwise.
fn stop_then_start(parts: [Part]) -> List<Row>? {
  claim (result is not none) == any stop: Row, start: Row { is_handover(parts, stop, start) }
  claim if result is some(rows) {
    rows.size == 2 and is_handover(parts, rows[0], rows[1]) and is_left_unmarked(rows, parts)
  }

  stop = try first_row(parts, row => row.event is :stop | :empty)
  start = try first_row(parts, row => row.starts_work())
  if start.counter != stop.counter and start.counter != 0 { return none }
  for part in parts {
    stops = part.rows.find_where(row => not says_the_same(row, stop)) else continue
    if not part.rows[stops..].all(row => says_the_same(row, start)) { return none }
  }

  [stop, start]
}

fn first_row(parts: [Part], is_wanted: fn(Row) -> Bool) -> read Row? {
  for part in parts {
    if part.rows.first_where(is_wanted) is some(row) { return row }
  }

  none
}

// No count next to these rows is credited, but a fall among them would cast doubt on later ones. So
// they're laid out as the counter is likeliest to have gone, from its `last` reading before them.
fn in_unknown_order(parts: [Part], last: Int) -> List<Row> {
  claim has_just_the_rows(result, parts) and result.all(row => not row.is_order_known)

  var rows = List<Row>()
  guess = parts.sorted_by(part => (not part.has_earlier, part.has_later, part.progress(last)))
  for done, part in guess {
    invariant has_just_the_rows(rows, guess[..done])

    if not includes(rows, part.rows) { rows = join(rows, part.rows) }
  }

  // A reset goes last, so that the old counter's readings aren't taken for numbers to get back to.
  prove has_just_the_rows(rows, parts)
  rows.sort_by(row => row.event == :reset)
  prove has_just_the_rows(rows, parts)
  rows.map(row => Row { ..row, is_order_known: false })
}

// Sorts the old counter's rows before a cleared one's, and then by reading, with a start last.
fn Part.progress(self, last: Int) -> (Bool, Bool, Int, Bool) {
  first = @rows[0]
  reaches_cleared = @rows.any(row => is_laid_out_late(row, last))
  (reaches_cleared, is_laid_out_late(first, last), first.counter, first.starts_work())
}

// A 0 that fits either counter goes with the cleared one if it starts work, as a clearing would.
fn is_laid_out_late(row: Row, last: Int) -> Bool {
  match source_of(row, last) {
    :old_counter => false
    :cleared_counter => true
    :either => row.starts_work()
  }
}

fn longest(parts: [Part], is_wanted: fn(Part) -> Bool) -> [Row] {
  claim is_longest(result, parts, is_wanted)

  var rows: [Row] = []
  for part in parts {
    if is_wanted(part) and part.rows.size > rows.size { rows = part.rows }
  }

  rows
}

// Puts `second` after `first`, and takes the rows where they overlap once.
fn join(first: [Row], second: [Row]) -> List<Row> {
  claim is_shortest_join(result, first, second)
  claim every row in result { first.has(row) or second.has(row) }

  var overlap = min(first.size, second.size)
  while not includes_at(first, second[..overlap], first.size - overlap) { overlap -= 1 }
  first + second[overlap..]
}

fn are_the_same(a: [Row], b: [Row]) -> Bool { a.size == b.size and includes_at(a, b, 0) }

fn includes(rows: [Row], some_rows: [Row]) -> Bool {
  claim result == any at in 0..rows.size + 1 { appear_at(rows, some_rows, at) }

  for at in 0..=rows.size - some_rows.size {
    if includes_at(rows, some_rows, at) { return true }
  }

  false
}

fn includes_at(rows: [Row], some_rows: [Row], at: Int) -> Bool {
  claim result == appear_at(rows, some_rows, at)

  if at < 0 or at > rows.size - some_rows.size { return false }
  for offset, row in some_rows {
    if not says_the_same(rows[at + offset], row) { return false }
  }

  true
}

fn says_the_same(a: Row, b: Row) -> Bool {
  a.event == b.event
    and a.counter == b.counter
    and a.work == b.work
    and a.time == b.time
    and a.machine == b.machine
}

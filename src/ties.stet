// Orders a machine's rows that have the same time and are in different logs. This takes care, since
// a reading on the wrong side of a reset would make its jump a run.
part of history

// `parts` are of one machine at one time, and `before` is its history until then. The first of the
// numbered rules that gives an order wins.
fn merge(parts: [Part], before: [Row]) -> List<Row> {
  claim if is_tie(parts) { has_just_the_rows(result, parts) }

  // No guess decides which side of a reset a reading is on. Either the rows are marked, or each log
  // has an unbroken piece of them, or they're all in one log in this order.
  claim if parts.any(part => part.rows.any(row => row.event == :reset)) {
    result.all(row => not row.is_order_known)
      or parts.all(part => is_piece(part, result))
      or parts.any(part => part.rows == result)
  }

  // A log that's cut in two at this time is put back together, however much the halves overlap. A
  // row that's logged twice at one time can't be told from an overlap, so that's left out.
  claim every whole: List<Row> {
    if has_no_repeats(whole) and are_halves(parts, whole) {
      whole.size == result.size and appear_at(result, whole, 0) and is_left_unmarked(result, parts)
    }
  }

  // One stop and one start that follows on from it are never left in an unknown order.
  claim every stop: Row, start: Row {
    if is_handover(parts, stop, start) { is_left_unmarked(result, parts) }
  }

  // The stop goes first, unless one log ends with the start and another begins with the stop.
  claim every stop: Row, start: Row {
    if is_handover(parts, stop, start) and not is_cut_after(parts, start, stop) {
      has_stop_first(result, stop, start)
    }
  }

  if parts.size == 1 { return parts[0].rows }

  excerpts = excerpts_of(parts)
  spliced = splice(parts, excerpts)

  // 1. The logs fit together as they were cut. A short log would fit between any others, so this
  // shows nothing if one adds rows.
  if excerpts.short.is_empty() and spliced is some(as_cut) { return as_cut }

  // 2. A stop goes before the start that follows on from it.
  if stop_then_start(parts) is some(rows) { return rows }

  counted = with_readings(sides_of(parts, excerpts, spliced), before)
  match (counted, spliced) {
    // 3. A short log stays as cut where going by the counter would do harm.
    (some(_), some(as_cut)) if could_move_found(parts, as_cut) => as_cut
    (some(by_counter), some(as_cut)) if puts_cleared_first(by_counter, as_cut, before) => as_cut

    // 4. Readings that only one log has go in by the counter.
    (some(by_counter), _) => by_counter

    // 5. A short log is taken as cut, unless that's a guess at where a reading goes.
    (none, some(as_cut)) if not guesses_at_reading(parts, excerpts, as_cut, before) => as_cut

    // 6. Nothing shows the order.
    (none, _) => in_unknown_order(parts, last_reading(before))
  }
}

// The logs to compare as running side by side. The two halves of a log that was cut count as one,
// except around a reset, where only a single log can show which side a reading is on.
fn sides_of(parts: [Part], excerpts: Excerpts, spliced: List<Row>?) -> List<Part> {
  proved require if spliced is some(rows) {
    has_just_the_rows(rows, parts) and excerpts.are_split_from(parts)
  }

  claim if parts.any(part => has_reset(part.rows)) { result == parts }
  claim if is_tie(parts) { is_tie(result) and have_the_same_rows(result, parts) }

  as_cut = spliced else return copy parts
  if excerpts.longer.is_empty() or has_reset(as_cut) { return copy parts }
  [Part { rows: excerpts.longer, has_earlier: true, has_later: true }] + excerpts.short
}

// Returns true if the counter allows the cut's order too, so that all it could do is give a `found`
// that names no pass to another pass.
fn could_move_found(parts: [Part], as_cut: [Row]) -> Bool {
  only_rises(as_cut)
    and parts.any(part => part.rows.all(is_reading) and part.rows.any(depends_on_events))
}

// Sorting by the counter puts a cleared counter's rows ahead of the old one's.
fn puts_cleared_first(by_counter: [Row], as_cut: [Row], before: [Row]) -> Bool {
  last = last_reading(before)
  source_of(by_counter[0], last) == :cleared_counter and source_of(as_cut[0], last) == :old_counter
}

// For logs whose readings the counter couldn't place. Returns true if the short log has nothing but
// readings, or if the logs differ only in readings and the cut would credit the old counter's to
// new work.
fn guesses_at_reading(parts: [Part], excerpts: Excerpts, as_cut: [Row], before: [Row]) -> Bool {
  events = events_of(excerpts.middle())
  if events.is_empty() { return true }

  from_first_event = as_cut[as_cut.find_where(row => not is_reading(row)) else as_cut.size..]
  may_precede_clearing(from_first_event.filter(is_reading), from_first_event, before)
    and parts.all(part => part.has_no_events_but(events))
}

// For a log that has a gap where another has the next job. A machine stops one thing before it
// starts another, unless a log shows otherwise.
fn stop_then_start(parts: [Part]) -> List<Row>? {
  claim (result is not none) == any stop: Row, start: Row { is_handover(parts, stop, start) }
  claim if result is some(rows) {
    rows.size == 2 and is_handover(parts, rows[0], rows[1]) and is_left_unmarked(rows, parts)
  }

  stop = try first_row(parts, row => row.stops_work())
  start = try first_row(parts, row => row.starts_work())
  if start.counter != stop.counter and start.counter != 0 { return none }
  for part in parts {
    stops = part.rows.find_where(row => not says_the_same(row, stop)) else continue
    if not part.rows[stops..].all(row => says_the_same(row, start)) { return none }
  }

  [stop, start]
}

fn first_row(parts: [Part], is_wanted: fn(Row) -> Bool) -> read Row? {
  for part in parts {
    if part.rows.first_where(is_wanted) is some(row) { return row }
  }

  none
}

// No count next to these rows is credited, but a fall among them would cast doubt on later ones. So
// they're laid out as the counter is likeliest to have gone, from its `last` reading before them.
fn in_unknown_order(parts: [Part], last: Int) -> List<Row> {
  claim has_just_the_rows(result, parts) and result.all(row => not row.is_order_known)

  var rows = List<Row>()
  guess = parts.sorted_by(part => (not part.has_earlier, part.has_later, part.progress(last)))
  for done, part in guess {
    invariant has_just_the_rows(rows, guess[..done])

    if not includes(rows, part.rows) { rows = join(rows, part.rows) }
  }

  // A reset goes last, so that the old counter's readings aren't taken for numbers to get back to.
  prove has_just_the_rows(rows, parts)
  rows.sort_by(row => row.event == :reset)
  prove has_just_the_rows(rows, parts)
  rows.map(row => Row { ..row, is_order_known: false })
}

// Sorts the old counter's rows before a cleared one's, and then by reading, with a start last.
fn Part.progress(self, last: Int) -> (Bool, Bool, Int, Bool) {
  first = @rows[0]
  reaches_cleared = @rows.any(row => is_laid_out_late(row, last))
  (reaches_cleared, is_laid_out_late(first, last), first.counter, first.starts_work())
}

// A 0 that fits either counter goes with the cleared one if it starts work, as a clearing would.
fn is_laid_out_late(row: Row, last: Int) -> Bool {
  match source_of(row, last) {
    :old_counter => false
    :cleared_counter => true
    :either => row.starts_work()
  }
}

// The terms that the claims on merging use.
part of history

// The rows say the same, wherever they were written.
spec fn is_copy(a: Row, b: Row) -> Bool {
  a.machine == b.machine
    and a.time == b.time
    and a.event == b.event
    and a.counter == b.counter
    and a.work == b.work
}

spec fn has_copy(rows: [Row], row: Row) -> Bool {
  any other in rows { is_copy(other, row) }
}

spec fn appear_at(rows: [Row], some_rows: [Row], at: Int) -> Bool {
  0 <= at <= rows.size - some_rows.size
    and every offset, row in some_rows { is_copy(rows[at + offset], row) }
}

spec fn has_no_repeats(rows: [Row]) -> Bool {
  every second in 0..rows.size {
    every first in 0..second { not is_copy(rows[first], rows[second]) }
  }
}

// All the rows are of one machine at one time.
spec fn is_tie(parts: [Part]) -> Bool {
  every part in parts {
    every row in part.rows {
      row.machine == parts[0].rows[0].machine and row.time == parts[0].rows[0].time
    }
  }
}

// No row is lost, and none is made up.
spec fn has_just_the_rows(rows: [Row], parts: [Part]) -> Bool {
  (every part in parts {
    every row in part.rows { has_copy(rows, row) }
  })
    and every row in rows {
      any part in parts { has_copy(part.rows, row) }
    }
}

spec fn have_the_same_rows(sides: [Part], parts: [Part]) -> Bool {
  (every part in parts {
    every row in part.rows {
      any side in sides { has_copy(side.rows, row) }
    }
  })
    and every side in sides {
      every row in side.rows {
        any part in parts { has_copy(part.rows, row) }
      }
    }
}

spec fn is_left_unmarked(rows: [Row], parts: [Part]) -> Bool {
  every row in rows {
    any part in parts { part.rows.has(row) }
  }
}

// The part is unbroken in `whole`, and nothing comes between it and the rest of its own log.
spec fn is_piece(part: Part, whole: [Row]) -> Bool {
  any at in 0..whole.size + 1 {
    appear_at(whole, part.rows, at)
      and (not part.has_earlier or at == 0)
      and (not part.has_later or at + part.rows.size == whole.size)
  }
}

// One log ends in `whole` and another begins in it, and between them they have all of it.
spec fn are_halves(parts: [Part], whole: [Row]) -> Bool {
  parts.size == 2
    and parts[0].has_earlier != parts[1].has_earlier
    and whole.size <= parts[0].rows.size + parts[1].rows.size
    and every part in parts { part.has_earlier != part.has_later and is_piece(part, whole) }
}

// The logs hold only copies of this stop and this start, which has the stop's reading or 0. None of
// them has the start first.
spec fn is_handover(parts: [Part], stop: Row, start: Row) -> Bool {
  stop.event is :stop | :empty
    and start.event is :setup | :run | :spoil
    and (start.counter == stop.counter or start.counter == 0)
    and parts.any(part => has_copy(part.rows, stop))
    and parts.any(part => has_copy(part.rows, start))
    and every part in parts {
      every at, row in part.rows {
        is_copy(row, start) or (is_copy(row, stop) and not has_copy(part.rows[..at], start))
      }
    }
}

spec fn has_stop_first(rows: [Row], stop: Row, start: Row) -> Bool {
  every second in 0..rows.size {
    every first in 0..second {
      not (is_copy(rows[first], start) and is_copy(rows[second], stop))
    }
  }
}

// One log ends at this time and has `first`, and another begins at it and has `second`.
spec fn is_cut_after(parts: [Part], first: Row, second: Row) -> Bool {
  parts.any(part => part.has_earlier and not part.has_later and has_copy(part.rows, first))
    and parts.any(part => part.has_later and not part.has_earlier and has_copy(part.rows, second))
}

// Each excerpt is the longest of its kind among `parts`.
spec fn Excerpts.are_picked_from(self, parts: [Part]) -> Bool {
  is_longest(@opening, parts, part => part.has_earlier)
    and is_longest(@closing, parts, part => part.has_later)
    and is_shortest_join(@longer, @opening, @closing)
    and (every row in @longer { @opening.has(row) or @closing.has(row) })
    and (every part in @short {
      parts.has(part) and not part.has_earlier and not part.has_later
    })
    and every part in parts {
      part.has_earlier
        or part.has_later
        or @short.has(part)
        or any at in 0..@longer.size + 1 { appear_at(@longer, part.rows, at) }
    }
}

spec fn is_longest(rows: [Row], parts: [Part], is_wanted: fn(Part) -> Bool) -> Bool {
  (rows.is_empty() or parts.any(part => is_wanted(part) and part.rows == rows))
    and every part in parts { not is_wanted(part) or part.rows.size <= rows.size }
}

// Between them, the short and the longer logs have the rows of `parts`, and no others.
spec fn Excerpts.are_split_from(self, parts: [Part]) -> Bool {
  (every part in @short { parts.has(part) })
    and (every row in @longer {
      any part in parts { part.rows.has(row) }
    })
    and every part in parts {
      @short.has(part) or every row in part.rows { has_copy(@longer, row) }
    }
}

// If all the logs fit together, each that has earlier or later rows is within the longest such.
proof fn longer_logs_are_joined(parts: [Part], excerpts: Excerpts, whole: [Row]) {
  require excerpts.are_picked_from(parts) and every part in parts { is_piece(part, whole) }
  claim excerpts.are_split_from(parts)

  // Such a log is the beginning or the end of the joined rows.
  longer = excerpts.longer
  prove every part in parts {
    if part.has_earlier { appear_at(longer, part.rows, 0) }
  }

  prove every part in parts {
    if part.has_later { appear_at(longer, part.rows, longer.size - part.rows.size) }
  }
}

// No one log has the start first, so the start would have to be in one half and the stop in the
// other.
proof fn only_a_cut_puts_start_first(
  parts: [Part],
  opening: [Row],
  closing: [Row],
  whole: [Row],
  stop: Row,
  start: Row,
) {
  require is_handover(parts, stop, start) and every part in parts { is_piece(part, whole) }
  require is_longest(opening, parts, part => part.has_earlier)
  require is_longest(closing, parts, part => part.has_later)
  require whole.size <= opening.size + closing.size
  claim is_cut_after(parts, start, stop) or has_stop_first(whole, stop, start)
}

spec fn is_shortest_join(rows: [Row], first: [Row], second: [Row]) -> Bool {
  first.is_prefix_of(rows)
    and appear_at(rows, second, rows.size - second.size)
    and rows.size <= first.size + second.size
    and every overlap in 0..min(first.size, second.size) + 1 {
      not appear_at(first, second[..overlap], first.size - overlap)
        or rows.size <= first.size + second.size - overlap
    }
}

proof fn halves_rejoin(whole: [Row], first: [Row], second: [Row], rows: [Row]) {
  require has_no_repeats(whole) and is_shortest_join(rows, first, second)
  require appear_at(whole, first, 0) and appear_at(whole, second, whole.size - second.size)
  require second.size > 0 and whole.size <= first.size + second.size
  claim whole.size == rows.size and appear_at(rows, whole, 0)

  // This is the true overlap. A longer one would put the second half's first row in the whole
  // twice.
  overlap = first.size + second.size - whole.size
  prove appear_at(first, second[..overlap], first.size - overlap)
}

spec fn are_all_in(some_logs: [List<Row>], logs: [List<Row>]) -> Bool {
  every rows in some_logs {
    every row in rows {
      any log in logs { has_copy(log, row) }
    }
  }
}

spec fn is_in_time_order(rows: [Row]) -> Bool {
  every second in 0..rows.size {
    every first in 0..second { rows[first].time <= rows[second].time }
  }
}

spec fn is_history(rows: [Row]) -> Bool {
  rows.size > 0 and is_in_time_order(rows) and every row in rows { row.machine == rows[0].machine }
}

spec fn Part.is_uniform(self) -> Bool {
  every row in @rows {
    row.machine == @rows[0].machine and row.time == @rows[0].time
  }
}

spec fn are_parts_of(parts: [Part], logs: [[Row]]) -> Bool {
  (every log in logs {
    every row in log {
      any part in parts { part.rows.has(row) }
    }
  })
    and every part in parts {
      part.is_uniform() and every row in part.rows {
        any log in logs { log.has(row) }
      }
    }
}

spec fn comes_no_later(a: Part, b: Part) -> Bool {
  a.rows[0].machine < b.rows[0].machine
    or (a.rows[0].machine == b.rows[0].machine and a.rows[0].time <= b.rows[0].time)
}

spec fn are_in_order(parts: [Part]) -> Bool {
  every second in 0..parts.size {
    every first in 0..second { comes_no_later(parts[first], parts[second]) }
  }
}

proof fn chunks_keep_items<T: Exact, K: Equal + Exact>(items: [T], key: fn(T) -> K) {
  claim every item in items {
    any chunk in items.chunks_by(key) {
      any other in chunk { identical(other, item) }
    }
  }

  claim every chunk in items.chunks_by(key) {
    every item in chunk {
      (key(item) == key(chunk[0]) or identical(item, chunk[0]))
        and any other in items { identical(other, item) }
    }
  }

  decreases items.size

  if items.size > 0 {
    chunks_keep_items(items[items.chunks_by(key)[0].size..], key)
  }
}

proof fn chunks_keep_order<T: Exact, K: Equal + Exact>(
  items: [T],
  key: fn(T) -> K,
  is_before: fn(T, T) -> Bool,
) {
  require every second in 0..items.size {
    every first in 0..second { is_before(items[first], items[second]) }
  }

  claim every second in 0..items.chunks_by(key).size {
    every first in 0..second {
      is_before(items.chunks_by(key)[first][0], items.chunks_by(key)[second][0])
    }
  }

  decreases items.size

  if items.size > 0 {
    rest = items[items.chunks_by(key)[0].size..]
    chunks_keep_order(rest, key, is_before)
  }
}

proof fn machines_are_apart(parts: [Part]) {
  require are_in_order(parts)
  claim every own in parts.chunks_by(part => part.machine()) { are_in_order(own) }
  claim every second in 0..parts.chunks_by(part => part.machine()).size {
    every first in 0..second {
      parts.chunks_by(part => part.machine())[first][0].machine()
        != parts.chunks_by(part => part.machine())[second][0].machine()
    }
  }

  decreases parts.size

  if parts.size > 0 {
    rest = parts[parts.chunks_by(part => part.machine())[0].size..]
    prove every part in rest { parts[0].machine() < part.machine() }
    chunks_keep_items(rest, part => part.machine())
    machines_are_apart(rest)
  }
}

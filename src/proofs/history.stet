// The terms that the claims on merging use.
part of history

// The rows say the same, wherever they were written.
spec fn is_copy(a: Row, b: Row) -> Bool {
  a.machine == b.machine
    and a.time == b.time
    and a.event == b.event
    and a.counter == b.counter
    and a.work == b.work
}

spec fn has_copy(rows: [Row], row: Row) -> Bool {
  any other in rows { is_copy(other, row) }
}

spec fn appear_at(rows: [Row], some_rows: [Row], at: Int) -> Bool {
  0 <= at <= rows.size - some_rows.size
    and every offset, row in some_rows { is_copy(rows[at + offset], row) }
}

spec fn has_no_repeats(rows: [Row]) -> Bool {
  every second in 0..rows.size {
    every first in 0..second { not is_copy(rows[first], rows[second]) }
  }
}

// All the rows are of one machine at one time.
spec fn is_tie(parts: [Part]) -> Bool {
  every part in parts {
    every row in part.rows {
      row.machine == parts[0].rows[0].machine and row.time == parts[0].rows[0].time
    }
  }
}

// No row is lost, and none is made up.
spec fn has_just_the_rows(rows: [Row], parts: [Part]) -> Bool {
  (every part in parts {
    every row in part.rows { has_copy(rows, row) }
  })
    and every row in rows {
      any part in parts { has_copy(part.rows, row) }
    }
}

spec fn is_left_unmarked(rows: [Row], parts: [Part]) -> Bool {
  every row in rows {
    any part in parts { part.rows.has(row) }
  }
}

// The part is unbroken in `whole`, and nothing comes between it and the rest of its own log.
spec fn is_piece(part: Part, whole: [Row]) -> Bool {
  any at in 0..whole.size + 1 {
    appear_at(whole, part.rows, at)
      and (not part.has_earlier or at == 0)
      and (not part.has_later or at + part.rows.size == whole.size)
  }
}

// One log ends in `whole` and another begins in it, and between them they have all of it.
spec fn are_halves(parts: [Part], whole: [Row]) -> Bool {
  parts.size == 2
    and parts[0].has_earlier != parts[1].has_earlier
    and whole.size <= parts[0].rows.size + parts[1].rows.size
    and every part in parts { part.has_earlier != part.has_later and is_piece(part, whole) }
}

spec fn is_shortest_join(rows: [Row], first: [Row], second: [Row]) -> Bool {
  first.is_prefix_of(rows)
    and appear_at(rows, second, rows.size - second.size)
    and rows.size <= first.size + second.size
    and every overlap in 0..min(first.size, second.size) + 1 {
      not appear_at(first, second[..overlap], first.size - overlap)
        or rows.size <= first.size + second.size - overlap
    }
}

proof fn halves_rejoin(whole: [Row], first: [Row], second: [Row], rows: [Row]) {
  require has_no_repeats(whole) and is_shortest_join(rows, first, second)
  require appear_at(whole, first, 0) and appear_at(whole, second, whole.size - second.size)
  require second.size > 0 and whole.size <= first.size + second.size
  claim whole.size == rows.size and appear_at(rows, whole, 0)

  overlap = first.size + second.size - whole.size
  prove every offset in 0..overlap {
    is_copy(first[first.size - overlap + offset], second[offset])
  } by {
    prove is_copy(whole[first.size - overlap + offset], first[first.size - overlap + offset])
    prove is_copy(whole[whole.size - second.size + offset], second[offset])
  }

  prove appear_at(first, second[..overlap], first.size - overlap)

  // A longer overlap would put the second half's first row in the whole twice.
  start = rows.size - second.size
  prove is_copy(rows[start], second[0]) and is_copy(whole[whole.size - second.size], second[0])
  prove if start < first.size { is_copy(whole[start], first[start]) }
  prove whole.size == rows.size
  prove every at in 0..whole.size { is_copy(rows[at], whole[at]) } by {
    prove if at < first.size {
      is_copy(whole[at], first[at])
    } else {
      is_copy(whole[at], second[at - start]) and is_copy(rows[at], second[at - start])
    }
  }
}

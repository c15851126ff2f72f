// Merges the logs into a history for each machine. Logs may overlap, and come in any order.
part ties, splicing, readings, proofs/history

import ./counter_log { Event, Row, Work }
import ./precision

// The rows that one log has for one machine at one time, and whether that log has rows for the
// machine before and after them.
data Part { rows: [Row], has_earlier: Bool, has_later: Bool } where rows.size > 0

// Returns each machine's rows in the order that they happened.
pub fn of_each_machine(take given: List<List<Row>>) -> List<List<Row>> {
  // No row is lost, and none is made up.
  claim if precision.even_out(old given) returns logs {
    are_all_in(logs, result) and are_all_in(result, logs)
  }

  // Each history is one machine's, in time order, and no machine has two.
  claim every rows in result { is_history(rows) }
  claim every second in 0..result.size {
    every first in 0..second { result[first][0].machine != result[second][0].machine }
  }

  var logs = precision.even_out(given)
  for edit log in logs { log.sort_by(row => (row.machine[..], row.time)) }

  var parts = List<Part>()
  for done, log in logs {
    invariant are_parts_of(parts, logs[..done])

    parts += parts_of(log)
  }

  parts.sort_by(part => (part.machine(), part.time(), part.rows[0].place.file[..]))
  prove are_parts_of(parts, logs)
  histories(parts)
}

fn Part.machine(self) -> Str { @rows[0].machine }
fn Part.time(self) -> Moment { @rows[0].time }

// All that the rows say, apart from their machine and time.
fn Part.contents(self) -> List<(Int, Str, Str, Str, Int)> {
  @rows.map(row => match row.work {
    some(work) => (row.counter, work.job[..], work.sheet[..], work.pass[..], Int(row.event))
    none => (row.counter, "", "", "", Int(row.event))
  })
}

// `log` is sorted by machine and time.
fn parts_of(log: [Row]) -> List<Part> {
  claim are_parts_of(result, [log])

  var parts = List<Part>()
  machines = log.chunks_by(row => row.machine[..])
  for done, own in machines {
    invariant are_parts_of(parts, machines[..done])

    parts += parts_of_machine(own)
  }

  parts
}

fn parts_of_machine(own: [Row]) -> List<Part> {
  proved require every row in own { row.machine == own[0].machine }
  claim are_parts_of(result, [own])

  groups = own.chunks_by(row => row.time)
  proof chunks_keep_items(own, row => row.time)
  var parts = List<Part>()
  for at, rows in groups {
    invariant are_parts_of(parts, groups[..at])

    parts.push(Part { rows, has_earlier: at > 0, has_later: at + 1 < groups.size })
  }

  parts
}

fn histories(parts: [Part]) -> List<List<Row>> {
  proved require are_in_order(parts) and every part in parts { part.is_uniform() }
  claim every part in parts {
    every row in part.rows {
      any rows in result { has_copy(rows, row) }
    }
  }

  claim every rows in result {
    every row in rows {
      any part in parts { has_copy(part.rows, row) }
    }
  }

  claim every rows in result { is_history(rows) }
  claim every second in 0..result.size {
    every first in 0..second { result[first][0].machine != result[second][0].machine }
  }

  machines = parts.chunks_by(part => part.machine())
  proof chunks_keep_items(parts, part => part.machine())
  proof machines_are_apart(parts)
  var merged = List<List<Row>>()
  for done, own in machines {
    invariant merged.size == done
    invariant every at, rows in merged {
      is_history(rows)
        and has_just_the_rows(rows, machines[at])
        and rows[0].machine == machines[at][0].machine()
    }

    merged.push(history_of(own))
  }

  merged
}

fn history_of(own: [Part]) -> List<Row> {
  proved require own.size > 0 and are_in_order(own)
  proved require every part in own { part.is_uniform() and part.machine() == own[0].machine() }
  claim is_history(result)
    and has_just_the_rows(result, own)
    and result[0].machine == own[0].machine()

  ties = own.chunks_by(part => part.time())
  proof chunks_keep_items(own, part => part.time())
  proof chunks_keep_order(own, part => part.time(), (a, b) => a.time() <= b.time())
  var rows = List<Row>()
  for done, parts in ties {
    invariant every tie in ties[..done] {
      every part in tie {
        every row in part.rows { has_copy(rows, row) }
      }
    }

    invariant every row in rows {
      row.machine == own[0].machine() and any part in own { has_copy(part.rows, row) }
    }

    invariant every row in rows {
      every later in done..ties.size { row.time <= ties[later][0].time() }
    }

    invariant is_in_time_order(rows)

    // A log's name then only decides which copy of a row a doubt points to.
    sorted = parts.sorted_by(part => part.contents())
    prove is_tie(sorted)
    merged = merge(sorted, rows)
    prove every row in merged {
      row.time == parts[0].time() and row.machine == own[0].machine()
    }

    rows += merged
  }

  prove has_copy(rows, own[0].rows[0])
  rows
}

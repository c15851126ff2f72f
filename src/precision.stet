// A time with no seconds may be any moment of its minute, so other rows' seconds can't say which
// side of it they're on. Those rows lose their seconds, and are merged like any others of one time.
// This only orders one machine's rows. timing.stet has the rule for paper that moves between them.
import ./counter_log { Row }

// Some row of the same machine is in this one's minute, and has no seconds.
spec fn shares_rough_minute(logs: [List<Row>], row: Row) -> Bool {
  any log in logs {
    any other in log {
      not other.has_seconds and other.machine == row.machine and other.time == minute_of(row.time)
    }
  }
}

// Nothing but the seconds has been dropped from `row`, and those just where they can't be compared.
spec fn is_evened(evened: Row, row: Row, logs: [List<Row>]) -> Bool {
  loses_seconds = row.has_seconds and shares_rough_minute(logs, row)
  evened
    == if loses_seconds {
      Row { ..row, time: minute_of(row.time), has_seconds: false }
    } else {
      row
    }
}

pub fn minute_of(time: Moment) -> Moment { time.round_down(1m) }

pub fn even_out(take logs: List<List<Row>>) -> List<List<Row>> {
  claim result.size == (old logs).size and every number, log in old logs {
    result[number].size == log.size
      and every at, row in log { is_evened(result[number][at], row, old logs) }
  }

  if not logs.any(log => log.any(row => row.has_seconds)) { return logs }

  rough = rough_by_machine(logs)
  for edit log in logs { drop_seconds(edit log, rough) }

  logs
}

fn drop_seconds(edit log: [Row], minutes: Set<(Text, Moment)>) {
  claim every at, row in old log {
    loses_seconds = row.has_seconds and minutes.has((row.machine, minute_of(row.time)))
    log[at]
      == if loses_seconds {
        Row { ..row, time: minute_of(row.time), has_seconds: false }
      } else {
        row
      }
  }

  for edit row in log {
    if row.has_seconds and minutes.has((row.machine, minute_of(row.time))) {
      row.time = minute_of(row.time)
      row.has_seconds = false
    }
  }
}

// The machine and time of each row that has no seconds.
fn rough_by_machine(logs: [List<Row>]) -> Set<(Text, Moment)> {
  claim every row: Row {
    result.has((row.machine, minute_of(row.time))) == shares_rough_minute(logs, row)
  }

  var minutes = Set<(Text, Moment)>()
  for log in logs {
    for row in log {
      if not row.has_seconds { minutes.add((row.machine, row.time)) }
    }
  }

  minutes
}

// Finds the rises of a counter that a reset or one wrong reading would explain. A fall that isn't
// logged as a reset may be one, or a reading beside it may be a slip, as in 51000, 5120, 51500.
import ./counter_log { Row, Work }
import ./doubt { Suspicion }
import ./logged
import ./state { State }

// Says what's suspect about the rise to each row. `rows` are one machine's, in order.
pub fn suspicions(rows: [Row]) -> List<Suspicion?> {
  claim result.size == rows.size
  claim every at in 0..rows.size {
    if result[at] is none and logged.is_in_order(rows, at) and logged.carries_on(rows, at) {
      logged.sound_rise(rows, at) == logged.rise(rows, at)
    }
  }

  claim every at in 0..rows.size {
    if logged.is_well_kept(rows) and logged.rise(rows, at) > 0 { result[at] is none }
  }

  is_fresh = fresh_starts(rows)
  var suspected = slips(rows, is_fresh), fresh_times = Set<Moment>()
  for at, row in rows {
    invariant every time: Moment {
      fresh_times.has(time)
        == any before in 0..at { is_fresh[before] and rows[before].time == time }
    }

    invariant every other in 0..rows.size {
      if logged.comes_back(rows, other) or logged.is_taken_back(rows, other) {
        suspected[other] is not none
      }
    }

    if fresh_times.has(row.time) { suspected[at] = :at_reset }
    if is_fresh[at] { fresh_times.add(row.time) }
  }

  suspected
}

// Says whether the counter starts afresh at each row.
fn fresh_starts(rows: [Row]) -> List<Bool> {
  claim result.size == rows.size
  claim every at, is_fresh in result { is_fresh == logged.starts_afresh(rows, at) }

  var is_fresh = List<Bool>(), now = State {}
  for at, row in rows {
    invariant now.follows(rows, at)

    // Clearing a stopped machine's counter is too common to be taken for a slip.
    earlier = rows[max(at - 1, 0)]
    is_cleared = now.mode == :stopped and falls_to_zero(earlier, row)
    is_fresh.push(is_cleared or is_reset(earlier, row, now.work))
    now = now.after(row)
  }

  is_fresh
}

// Clearing the counter as new work starts is as good as logging a reset. `own` is the work that the
// machine had between the two rows.
pub fn is_reset(earlier: Row, later: Row, own: Work?) -> Bool {
  later.event == :reset
    or (falls_to_zero(earlier, later)
      and later.starts_work()
      and later.work is not none
      and later.work != own)
}

fn falls_to_zero(earlier: Row, later: Row) -> Bool { later.counter == 0 and earlier.counter > 0 }

// Finds the rises that one wrong reading would explain.
fn slips(rows: [Row], is_fresh: [Bool]) -> List<Suspicion?> {
  proved require is_fresh.size == rows.size
  proved require every at in 0..rows.size { is_fresh[at] == logged.starts_afresh(rows, at) }
  claim result.size == rows.size
  claim every at in 0..rows.size {
    if logged.comes_back(rows, at) or logged.is_taken_back(rows, at) { result[at] is not none }
  }

  claim if logged.never_falls(rows) { result.all(suspicion => suspicion is none) }

  var suspected = List<Suspicion?>.filled(rows.size, none)
  var peaks = List<Int>()  // the numbers that the counter fell from, and hasn't got back to
  var last_rise: Size? = none
  for at in 1..rows.size {
    invariant if logged.is_in_order(rows, at - 1) and logged.carries_on(rows, at - 1) {
      logged.rise(rows, at - 1) == 0 or last_rise == at - 1
    }

    invariant if at <= rows.size {
      every peak in peaks { peak > rows[at - 1].counter }
    }

    invariant every peak in 0..at {
      if logged.stays_below(rows, peak, at) { peaks.has(rows[peak].counter) }
    }

    invariant every done in 0..at {
      if logged.comes_back(rows, done) { suspected[done] is not none }
    }

    invariant if logged.never_falls(rows) {
      peaks.is_empty() and suspected.all(suspicion => suspicion is none)
    }

    (earlier, later) = (rows[at - 1], rows[at])
    if is_fresh[at] {
      peaks.clear()
      last_rise = none
      continue
    }

    if remove_reached(edit peaks, later.counter) { suspected[at] = :comes_back }
    if later.counter < earlier.counter {
      if last_rise is some(rise) and rows[rise - 1].counter <= later.counter {
        if not may_follow_reset(rows, at) { suspected[rise] = :taken_back }
      }

      peaks.push(earlier.counter)
      last_rise = none
    } else if later.counter > earlier.counter {
      // A rise to a row of unknown order is doubted anyway.
      last_rise = if later.is_order_known { at } else { none }
    }
  }

  suspected
}

// Returns true if row `at` is only guessed to come before a reset of the same time.
fn may_follow_reset(rows: [Row], at: Size) -> Bool {
  claim if result { logged.may_follow_reset(rows, at) }

  if rows[at].is_order_known { return false }
  for later in at..rows.size {
    if rows[later].time != rows[at].time { break }
    if rows[later].event == :reset { return true }
  }

  false
}

spec fn is_falling(peaks: [Int]) -> Bool {
  every first in 0..peaks.size {
    every second in first + 1..peaks.size { peaks[first] > peaks[second] }
  }
}

// Returns true if the reading has reached any of the peaks.
fn remove_reached(edit peaks: List<Int>, reading: Int) -> Bool {
  proved require is_falling(peaks)
  claim result == (old peaks).any(peak => peak <= reading)
  claim is_falling(peaks) and peaks.size <= old peaks.size
  claim every peak in peaks { peak > reading }
  claim every peak in old peaks { peak <= reading or peaks.has(peak) }

  unreached = peaks.partition_point(peak => peak > reading)
  is_any_reached = unreached < peaks.size
  peaks.truncate(unreached)
  is_any_reached
}

// Finds the rises of a counter that one wrong reading would explain. A fall that isn't logged as a
// reset may be one, or the reading before or after it may be a slip, as in 51000, 5120, 51500.
import ./counter_log { Row }
import ./logged

pub type Suspicion =
  | comes_back  // The counter gets back to a number that it fell from.
  | taken_back  // The counter's next move undoes some of this rise, and no more.

// Says what's suspect about the rise to each row. `rows` are one machine's, in order.
pub fn suspicions(rows: [Row]) -> List<Suspicion?> {
  claim result.size == rows.size
  claim every at in 0..rows.size {
    if logged.comes_back(rows, at) or logged.is_taken_back(rows, at) { result[at] is not none }
  }

  claim if logged.never_falls(rows) { result.all(suspicion => suspicion is none) }

  var found = List<Suspicion?>.filled(rows.size, none)
  var peaks = List<Int>()  // the numbers that the counter fell from, and hasn't got back to
  var last_rise: Size? = none, is_stopped = true
  for at in 1..rows.size {
    invariant is_stopped == logged.is_stopped_before(rows, at - 1)
    invariant if logged.carries_on(rows, at - 1) and logged.rise(rows, at - 1) > 0 {
      last_rise == at - 1
    }

    invariant if at <= rows.size {
      every peak in peaks { peak > rows[at - 1].counter }
    }

    invariant every peak in 0..at {
      if logged.stays_below(rows, peak, at) { peaks.has(rows[peak].counter) }
    }

    invariant every done in 0..at {
      if logged.comes_back(rows, done) { found[done] is not none }
    }

    invariant every done in 0..at - 1 {
      if logged.is_taken_back(rows, done) { found[done] is not none }
    }

    invariant if logged.never_falls(rows) {
      peaks.is_empty() and found.all(suspicion => suspicion is none)
    }

    (earlier, later) = (rows[at - 1], rows[at])
    if earlier.event is not :read | :reset { is_stopped = earlier.event is :stop | :empty }

    // Clearing a stopped machine's counter is too common to be taken for a slip.
    if later.event == :reset or (is_stopped and later.counter == 0 and earlier.counter > 0) {
      peaks.clear()
      last_rise = none
      continue
    }

    if remove_reached(edit peaks, later.counter) { found[at] = :comes_back }
    if not earlier.is_order_known or not later.is_order_known {
      // This step is doubted anyway, and a fall here may only come of the order that we guessed.
      last_rise = none
    } else if later.counter < earlier.counter {
      if last_rise is some(rise) and rows[rise - 1].counter <= later.counter {
        found[rise] = :taken_back
      }

      peaks.push(earlier.counter)
      last_rise = none
    } else if later.counter > earlier.counter {
      last_rise = at
    }
  }

  found
}

spec fn is_falling(peaks: [Int]) -> Bool {
  every first in 0..peaks.size {
    every second in first + 1..peaks.size { peaks[first] > peaks[second] }
  }
}

// Returns true if the reading has reached any of the peaks.
fn remove_reached(edit peaks: List<Int>, reading: Int) -> Bool {
  proved require is_falling(peaks)
  claim result == (old peaks).any(peak => peak <= reading)
  claim is_falling(peaks) and peaks.size <= old peaks.size
  claim every peak in peaks { peak > reading }
  claim every peak in old peaks { peak <= reading or peaks.has(peak) }

  unreached = peaks.partition_point(peak => peak > reading)
  is_any_reached = unreached < peaks.size
  peaks.truncate(unreached)
  is_any_reached
}

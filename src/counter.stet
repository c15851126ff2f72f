// Finds the rises of a counter that one wrong reading would explain. A fall that isn't logged as a
// reset may be one, or the reading before or after it may be a slip, as in 51000, 5120, 51500.
import ./counter_log { Row }

pub type Suspicion =
  | comes_back  // The counter gets back to a number that it fell from.
  | taken_back  // The counter's next move undoes some of this rise, and no more.

// Says what's suspect about the rise to each row. `rows` are one machine's, in order.
pub fn suspicions(rows: [Row]) -> List<Suspicion?> {
  var found = List<Suspicion?>.filled(rows.size, none)
  var fell_from = List<Int>()  // the numbers that it hasn't got back to, with the lowest last
  var last_rise: Size? = none, is_stopped = true
  for at in 1..rows.size {
    (earlier, later) = (rows[at - 1], rows[at])
    if earlier.event is not :read | :reset { is_stopped = earlier.event is :stop | :empty }

    // Clearing a stopped machine's counter is too common to be taken for a slip.
    if later.event == :reset or (is_stopped and later.counter == 0 and earlier.counter > 0) {
      fell_from.clear()
      last_rise = none
    } else if not earlier.is_order_known or not later.is_order_known {
      // This step is doubted anyway, and a fall here may only come of the order that we guessed.
      last_rise = none
    } else if later.counter < earlier.counter {
      if last_rise is some(rise) and rows[rise - 1].counter <= later.counter {
        found[rise] = :taken_back
      }

      fell_from.push(earlier.counter)
      last_rise = none
    } else if later.counter > earlier.counter {
      while fell_from.last() is some(mark) and mark <= later.counter {
        _ = fell_from.pop()
        found[at] = :comes_back
      }

      last_rise = at
    }
  }

  found
}

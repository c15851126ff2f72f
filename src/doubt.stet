// Places where a log can't be taken at its word. A doubtful count is left out of every total.
import ./counter_log { Place, Work }
import ./pile { Count }

pub data Doubt { place: Place, machine: Text, reason: Reason }

// Every count here is as the counter shows it, whatever a piece counts as.
pub type Reason =
  | counter_fell
  | reset_unread
  | suspect_rise(Suspicion, Count)
  | order_unknown(Count)
  | after_unknown_order(Count)
  | counted_outside_work(Count)
  | unannounced_change(Count)
  | not_on_ticket(Work, Count)
  | no_paper(Work, Count)
  | part_of_a_piece(Work, Count)

// Why a reset or one wrong reading could have made a rise. A reading that has the time of a reset
// may really have been taken before it. A rise is taken back if the next move undoes no more than
// it.
pub table Suspicion | wording: Str {
  at_reset          | "at the very time of a reset"
  comes_back        | "in getting back to a number that it fell from"
  taken_back        | "up to this row, but then went back"
}

// What a counter showed, and this doubt keeps out of the totals.
pub spec fn Doubt.count(self) -> Int {
  claim result >= 0

  match @reason {
    :counter_fell | :reset_unread => 0
    :suspect_rise(_, count) => count
    :order_unknown(count) | :after_unknown_order(count) => count
    :counted_outside_work(count) | :unannounced_change(count) => count
    :not_on_ticket(_, count) | :no_paper(_, count) | :part_of_a_piece(_, count) => count
  }
}

fn Reason.message(self) -> Text {
  match self {
    :counter_fell => "had its counter go back, so what it fed since its last reading is unknown"
    :reset_unread => "was reset while working, so what it fed since its last reading is unknown"
    :suspect_rise(suspicion, count) => "counted {count.with_commas()} {suspicion.wording}"
    :order_unknown(count) => "counted {count.with_commas()} up to this row, whose order among others of that time is unknown"
    :after_unknown_order(count) => "counted {count.with_commas()} after rows whose order is unknown"
    :counted_outside_work(count) => "counted {count.with_commas()} outside any setup or run"
    :unannounced_change(count) =>
      "counted {count.with_commas()}, but began on one pass and ended on another"
    :not_on_ticket(work, count) =>
      "counted {count.with_commas()} for {work.sheet} / {work.pass}, which isn't on the ticket"
    :no_paper(work, count) =>
      "counted {count.with_commas()} more than was waiting at {work.sheet} / {work.pass}"
    :part_of_a_piece(work, count) =>
      "counted {count.with_commas()} beyond a whole number of pieces at {work.sheet} / {work.pass}"
  }
}

Doubt is Shown {
  fn text(self) -> Text { "{@place}: {@machine} {@reason.message()}." }
}

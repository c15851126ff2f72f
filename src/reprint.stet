// How many fresh sheets it takes to make up a shortage, if nothing more is wasted.
import ./pile { Count }
import ./route { Route }

// The pieces that would come out if these fresh sheets and all that's waiting were run
// through the first `passes` passes, with no more waste.
spec fn run_without_waste(route: Route, sheets: Int, passes: Int) -> Int {
  decreases passes

  pile = route.piles.get(passes - 1) else return sheets
  (run_without_waste(route, sheets, passes - 1) + pile.waiting) * pile.cuts_into
}

spec fn finished_after_reprint(route: Route, sheets: Int) -> Int {
  route.finished + run_without_waste(route, sheets, route.piles.size)
}

// The finished pieces that the waiting piles can still make.
pub fn on_the_way(route: Route) -> Count {
  claim result == run_without_waste(route, 0, route.piles.size)

  var pieces = 0
  for pile in route.piles { pieces = (pieces + pile.waiting) * pile.cuts_into }

  pieces
}

// The fewest fresh sheets that can give `needed` finished pieces.
pub fn least(route: Route, needed: Count) -> Count {
  claim finished_after_reprint(route, result) >= needed
  claim result == 0 or finished_after_reprint(route, result - 1) < needed

  sheets = max(needed - route.finished - on_the_way(route), 0).ceil_div(route.yields[0])
  proof each_sheet_adds_its_yield(route, sheets, route.piles.size)
  sheets
}

proof fn each_sheet_adds_its_yield(route: Route, sheets: Int, passes: Int) {
  require 0 <= passes <= route.piles.size
  claim (run_without_waste(route, sheets, passes) - run_without_waste(route, 0, passes))
      * route.yields[passes]
    == sheets * route.yields[0]
  decreases passes

  if passes > 0 { each_sheet_adds_its_yield(route, sheets, passes - 1) }
}

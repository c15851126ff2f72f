// One sheet's way through the shop: a pile for each pass, each supplied by the one before it.
import ./pile { Count, Outcome, Pile, Positive }

pub type Route {
  pub readonly piles: List<Pile>,
  // How many finished pieces come from one piece that enters each pass. An extra 1 at the end
  // stands for a piece that's finished already.
  pub readonly yields: List<Positive>,
  pub readonly finished: Count,
}
  claim @piles.size > 0 and @yields.size == @piles.size + 1
  claim @yields[@piles.size] == 1
  claim every pass in 0..@piles.size { @yields[pass] == @piles[pass].cuts_into * @yields[pass + 1] }
  // A pass receives exactly what the one before it passed on, times that one's cut.
  claim every pass in 1..@piles.size {
    @piles[pass].entered == @piles[pass - 1].passed_on * @piles[pass - 1].cuts_into
  }
  // Only what the last pass has passed on is finished.
  claim @finished == @piles[@piles.size - 1].passed_on * @piles[@piles.size - 1].cuts_into

// All that the passes have fed, each in its own pieces.
pub spec fn Route.fed(self) -> Int {
  @piles.sum(pile => pile.setup_waste + pile.run_waste + pile.passed_on)
}

// `cuts` says how many pieces each pass makes of one.
pub fn Route.new(cuts: [Positive]) -> Route {
  require cuts.size > 0
  claim result.finished == 0 and result.fed() == 0 and result.piles.size == cuts.size
  claim every pass, pile in result.piles { pile.cuts_into == cuts[pass] and pile.entered == 0 }

  var yields = List<Positive>.filled(cuts.size + 1, 1)
  for pass in reverse 0..cuts.size {
    // The later passes already have the yields that Route claims.
    invariant every later in pass..cuts.size { yields[later] == cuts[later] * yields[later + 1] }

    yields[pass] = cuts[pass] * yields[pass + 1]
  }

  Route { piles: cuts.map(cuts_into => Pile(cuts_into)), yields, finished: 0 }
}

// Feeds as many of the wanted pieces as the pass has, and returns how many that was. The first pass
// draws fresh sheets from stock, so it never runs out.
pub fn Route.feed(edit self, pass: Size, wanted: Count, outcome: Outcome) -> Count {
  require pass < @piles.size
  claim result == if pass == 0 { wanted } else { min(wanted, (old @piles)[pass].waiting) }
  claim @piles.size == old @piles.size and @fed() == (old self).fed() + result

  // The pieces go to their own pass and outcome, so only a good run passes anything on.
  claim every other in 0..@piles.size {
    every kind: Outcome {
      @piles[other].fed(kind)
        == (old @piles)[other].fed(kind)
          + if other == pass and kind == outcome { result } else { 0 }
    }
  }

  claim every other, pile in @piles {
    pile.cuts_into == (old @piles)[other].cuts_into and pile.missing == (old @piles)[other].missing
  }

  if pass == 0 { @piles[0].receive(wanted) }
  fed = @piles[pass].feed(wanted, outcome)
  if outcome == :good {
    pieces = fed * @piles[pass].cuts_into
    if pass + 1 < @piles.size { @piles[pass + 1].receive(pieces) } else { @finished += pieces }
  }

  fed
}

pub fn Route.mark_missing(edit self, pass: Size, pieces: Count) {
  require pass < @piles.size
  claim @piles.size == old @piles.size and @fed() == (old self).fed()
  claim every other, pile in @piles {
    pile.cuts_into == (old @piles)[other].cuts_into
      and every outcome: Outcome { pile.fed(outcome) == (old @piles)[other].fed(outcome) }
  }

  claim @piles[pass].waiting == (old @piles)[pass].waiting - pieces
  claim every other, pile in @piles {
    pile.missing == (old @piles)[other].missing + if other == pass { pieces } else { 0 }
  }

  @piles[pass].mark_missing(pieces)
}

pub fn Route.mark_found(edit self, pass: Size) {
  require pass < @piles.size
  claim @piles.size == old @piles.size and @fed() == (old self).fed()
  claim every other, pile in @piles {
    pile.cuts_into == (old @piles)[other].cuts_into
      and every outcome: Outcome { pile.fed(outcome) == (old @piles)[other].fed(outcome) }
  }

  claim every other, pile in @piles {
    pile.missing == if other == pass { 0 } else { (old @piles)[other].missing }
  }

  @piles[pass].mark_found()
}

// No pass can be skipped: each has passed on enough good pieces to make all that are finished.
pub proof fn finished_went_through(route: Route, pass: Int) {
  require 0 <= pass < route.piles.size
  claim route.finished <= route.piles[pass].passed_on * route.yields[pass]
  decreases route.piles.size - pass

  if pass + 1 < route.piles.size { finished_went_through(route, pass + 1) }
}

// The finished pieces that could have been made of what's spoiled or waiting, from this pass on.
spec fn left_behind(route: Route, pass: Int) -> Int {
  decreases route.piles.size - pass

  pile = route.piles.get(pass) else return 0
  (pile.setup_waste + pile.run_waste + pile.missing + pile.waiting) * route.yields[pass]
    + left_behind(route, pass + 1)
}

// Across any number of cuts, all the paper that entered a pass is finished, spoiled or waiting.
pub proof fn paper_is_conserved(route: Route, pass: Int) {
  require 0 <= pass < route.piles.size
  claim route.piles[pass].entered * route.yields[pass] == route.finished + left_behind(route, pass)
  decreases route.piles.size - pass

  if pass + 1 < route.piles.size { paper_is_conserved(route, pass + 1) }
}

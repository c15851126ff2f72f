// The account of one pass: every piece that reached it, and what became of each.

pub type Count = Int where it >= 0
pub type Positive = Int where it >= 1

// What became of the pieces that a machine fed.
pub type Outcome = setup_waste | run_waste | good

// All counts are in pieces as they enter the pass, before it cuts them.
pub type Pile {
  pub readonly cuts_into: Positive,
  pub readonly entered: Count = 0,
  pub readonly passed_on: Count = 0,
  pub readonly setup_waste: Count = 0,
  pub readonly run_waste: Count = 0,
  pub readonly missing: Count = 0,
  pub readonly waiting: Count = 0,
}
  // The pieces that entered equal those passed on, spoiled or still waiting.
  claim @entered == @passed_on + (@setup_waste + @run_waste + @missing) + @waiting

pub fn Pile.new(cuts_into: Positive) -> Pile { Pile { cuts_into } }

// The good pieces that have left the pass, after cutting.
pub fn Pile.output(self) -> Count { @passed_on * @cuts_into }

pub fn Pile.receive(edit self, pieces: Count) {
  @entered += pieces
  @waiting += pieces
}

// Feeds as many of the wanted pieces as there are, and returns how many that was. Feeding more
// than were waiting shows that missing ones have turned up.
pub fn Pile.feed(edit self, wanted: Count, outcome: Outcome) -> Count {
  claim result == min(wanted, old @waiting + old @missing)
  claim @waiting == max(old @waiting - wanted, 0)
  claim @passed_on == old @passed_on + if outcome == :good { result } else { 0 }
  claim @setup_waste == old @setup_waste + if outcome == :setup_waste { result } else { 0 }
  claim @run_waste == old @run_waste + if outcome == :run_waste { result } else { 0 }
  claim @entered == old @entered and @cuts_into == old @cuts_into

  taken = min(wanted, @waiting)
  found = min(wanted - taken, @missing)
  @waiting -= taken
  @missing -= found

  fed = taken + found
  match outcome {
    :setup_waste => @setup_waste += fed
    :run_waste => @run_waste += fed
    :good => @passed_on += fed
  }

  fed
}

// Records that nothing is left to feed, so whatever should be waiting has gone missing.
pub fn Pile.mark_empty(edit self) {
  claim @waiting == 0 and @missing == old @missing + old @waiting

  @missing += @waiting
  @waiting = 0
}

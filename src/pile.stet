// The account of one pass: every piece that reached it, and what became of each.

pub type Count = Int where it >= 0
pub type Positive = Int where it >= 1

// What became of the pieces that a machine fed.
pub type Outcome = setup_waste | run_waste | good

// All counts are in pieces as they enter the pass, before it cuts them.
pub type Pile {
  pub readonly cuts_into: Positive,
  pub readonly entered: Count = 0,
  pub readonly passed_on: Count = 0,
  pub readonly setup_waste: Count = 0,
  pub readonly run_waste: Count = 0,
  pub readonly missing: Count = 0,
  pub readonly waiting: Count = 0,
}
  // The pieces that entered equal those passed on, spoiled or still waiting.
  claim @entered == @passed_on + (@setup_waste + @run_waste + @missing) + @waiting

pub fn Pile.new(cuts_into: Positive) -> Pile { Pile { cuts_into } }

// The good pieces that have left the pass, after cutting.
pub fn Pile.output(self) -> Count { @passed_on * @cuts_into }

// The pieces that the pass has fed with this outcome.
pub spec fn Pile.fed(self, outcome: Outcome) -> Int {
  match outcome {
    :setup_waste => @setup_waste
    :run_waste => @run_waste
    :good => @passed_on
  }
}

pub fn Pile.receive(edit self, pieces: Count) {
  @entered += pieces
  @waiting += pieces
}

// Feeds as many of the wanted pieces as there are, and returns how many that was.
pub fn Pile.feed(edit self, wanted: Count, outcome: Outcome) -> Count {
  claim result == min(wanted, old @waiting)
  claim @waiting == old @waiting - result
  claim @passed_on == old @passed_on + if outcome == :good { result } else { 0 }
  claim @setup_waste == old @setup_waste + if outcome == :setup_waste { result } else { 0 }
  claim @run_waste == old @run_waste + if outcome == :run_waste { result } else { 0 }
  claim @entered == old @entered and @cuts_into == old @cuts_into

  fed = min(wanted, @waiting)
  @waiting -= fed
  match outcome {
    :setup_waste => @setup_waste += fed
    :run_waste => @run_waste += fed
    :good => @passed_on += fed
  }

  fed
}

// Records that some of the pieces that should be waiting can't be found.
pub fn Pile.mark_missing(edit self, pieces: Count) {
  require pieces <= @waiting
  claim @waiting == old @waiting - pieces and @missing == old @missing + pieces

  @missing += pieces
  @waiting -= pieces
}

// Makes all the missing pieces waiting again.
pub fn Pile.mark_found(edit self) {
  claim @waiting == old @waiting + old @missing and @missing == 0

  @waiting += @missing
  @missing = 0
}

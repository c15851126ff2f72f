// What a plan has to achieve, worked forward from the press. None of this runs.
part of plan

// The step feeds one setup, unless it can do without, and then a run that spoils its share.
spec fn Step.keeps_to(self, stage: Stage) -> Bool {
  run = @feed - @setup_waste
  needs_setup = not stage.is_running or (@pass > 0 and stage.waiting < run)
  @setup_waste == (if needs_setup { stage.waste.setup } else { 0 })
    and @pass_on == stage.waste.share.left_of(run)
    and @run_waste == run - @pass_on
}

// The step passes on the fewest pieces that make up what's lacking, by the shortest run that can.
spec fn Step.just_makes_up(self, lacking: Int, stage: Stage) -> Bool {
  (@pass_on - 1) * stage.cuts_into < lacking <= @pass_on * stage.cuts_into
    and stage.waste.share.left_of(@feed - @setup_waste - 1) < @pass_on
}

// The steps are the last passes, in order. Each has the paper for its feed, from its own pile and
// the step before, and the last leaves enough finished. Wasting less would only leave more paper.
spec fn SheetPlan.supplies(self, stages: [Stage], finished: Int) -> Bool {
  first = stages.size - @steps.size
  first >= 0 and finished + @arriving(stages, @steps.size) >= @needed and every at, step in @steps {
    step.pass == first + at
      and step.keeps_to(stages[first + at])
      and step.feed <= stages[first + at].waiting + @arriving(stages, at)
  }
}

// The pieces that the plan sends to its step `at`. Only the first pass can take fresh sheets.
spec fn SheetPlan.arriving(self, stages: [Stage], at: Int) -> Int {
  before = @steps.get(at - 1) else return if @steps.size == stages.size { @fresh_sheets } else { 0 }
  before.pass_on * (stages.get(before.pass)?.cuts_into else 0)
}

// The plan's fresh sheets are enough, and no fewer are, even with every pass run on all that it
// has.
spec fn SheetPlan.is_least(self, stages: [Stage], finished: Int) -> Bool {
  every sheets: Int {
    sheets < 0
      or (finished + most_from(stages, sheets, stages.size) >= @needed) == (sheets >= @fresh_sheets)
  }
}

// The most that can come off the first `passes` passes, if each wastes just what's expected.
spec fn most_from(stages: [Stage], sheets: Int, passes: Int) -> Int {
  claim if sheets >= 0 { result >= 0 }
  decreases passes

  stage = stages.get(passes - 1) else return sheets
  stage.most_from(most_from(stages, sheets, passes - 1), passes == 1)
}

spec fn Stage.most_from(self, arriving: Int, is_first: Bool) -> Int {
  @waste.share.left_of(@longest_run(arriving, is_first)) * @cuts_into
}

// A pass may set up and run all its paper, or let a running machine carry on with what's at hand.
spec fn Stage.longest_run(self, arriving: Int, is_first: Bool) -> Int {
  after_setup = @waiting + arriving - @waste.setup
  at_hand = if is_first { @waiting + arriving } else { @waiting }
  max(after_setup, if @is_running { at_hand } else { 0 })
}

// What's still lacking once the last `done` passes are planned. `steps` begins with the last pass.
spec fn lacking_before(stages: [Stage], steps: [Step], done: Int, at_binder: Int) -> Int {
  step = steps.get(done - 1) else return at_binder
  step.feed - (stages.get(step.pass)?.waiting else 0)
}

// A pass can make up what's lacking just when it has the paper for the step's feed.
proof fn feed_is_just_enough(step: Step, stage: Stage, lacking: Int, arriving: Int) {
  require lacking > 0
    and arriving >= 0
    and step.keeps_to(stage)
    and step.just_makes_up(lacking, stage)
  claim (stage.most_from(arriving, step.pass == 0) >= lacking)
    == (stage.waiting + arriving >= step.feed)

  spec share = stage.waste.share
  spec run = step.feed - step.setup_waste
  spec longest = stage.longest_run(arriving, step.pass == 0)
  waste.longer_runs_leave_no_less(share, run, longest)
}

// The waste to expect: what the ticket allows for, or else what a pass has wasted so far.
import ./allowance { Allowance, Percent }
import ./job { Account }
import ./pile { Count, Pile, Positive }

// The share of a run's pieces that's spoiled, as an exact fraction.
pub data Share { spoiled: Count, out_of: Positive } where spoiled <= out_of

pub data Waste { setup: Count, share: Share }

const unspoiled = Share { spoiled: 0, out_of: 1 }

// What a run passes on, once its share has been spoiled and that's rounded up to whole pieces.
pub spec fn Share.left_of(self, run: Int) -> Int { run - (run * @spoiled).ceil_div(@out_of) }

pub proof fn longer_runs_leave_no_less(share: Share, shorter: Int, longer: Int) {
  claim if shorter <= longer { share.left_of(shorter) <= share.left_of(longer) }
}

pub fn Share.of_run(self, run: Count) -> Count {
  claim run - result == @left_of(run)

  run.mul_div(@spoiled, @out_of, :ceiling) else never
}

// The fewest pieces that a run can feed and pass on `good`, or none if that's too many to count.
pub fn Share.shortest_run(self, good: Count) -> Count? {
  require @spoiled < @out_of
  claim if result is some(run) {
    @left_of(run - 1) < good and @left_of(run) == good <= run
  } else {
    @left_of(Int.max_value()) < good
  }

  try good.mul_div(@out_of, @out_of - @spoiled, :ceiling)
}

pub fn at_binder(binding: Allowance) -> Waste {
  Waste { setup: binding.setup else 0, share: binding.percent.map(as_share) else unspoiled }
}

pub fn at_pass(account: Account, at: Size) -> Waste {
  // What the ticket allows always comes before the waste so far.
  claim if account.sheet.passes[at].allow is some(given) {
    (if given.setup is some(setup) { result.setup == setup } else { true })
      and (if given.percent is some(percent) {
        result.share.spoiled * 10_000 == percent.hundredths * result.share.out_of
      } else {
        true
      })
  }

  allow = account.sheet.passes[at].allow
  worst_setup = account.sittings[at].map(sitting => sitting.setup_waste).max() else 0
  Waste {
    setup: allow?.setup else worst_setup,
    share: (allow?.percent).map(as_share) else share_so_far(account.route.piles[at]),
  }
}

fn as_share(percent: Percent) -> Share { Share { spoiled: percent.hundredths, out_of: 10_000 } }

fn share_so_far(pile: Pile) -> Share {
  if pile.run_waste == 0 { return unspoiled }
  Share { spoiled: pile.run_waste, out_of: pile.passed_on + pile.run_waste }
}

// Where a job's paper was lost, ranked by what that cost at the binder.
import ./job { Account }
import ./pile { Count }
import ./waste

pub table Cause | label: Str {
  setup_waste   | "setup waste"
  run_waste     | "run waste"
  missing       | "missing before the pass"
}

// `booklets` is how many the lost pieces would have supplied, which lets losses before and after a
// cut be compared.
pub data Loss { sheet: Text, pass: Text, cause: Cause, pieces: Count, booklets: Count }

pub fn worst_first(accounts: [Account]) -> List<Loss> {
  accounts.flat_map(losses_of).sorted_by(loss => -loss.booklets)
}

fn losses_of(account: Account) -> List<Loss> {
  sheet = account.sheet
  var losses = List<Loss>()
  for at, pile in account.route.piles {
    for cause in Cause.all {
      pieces = match cause {
        :setup_waste => pile.setup_waste
        :run_waste => pile.run_waste
        :missing => pile.missing
      }

      if pieces == 0 { continue }
      booklets = booklets_worth(account, at, pieces)
      losses.push(Loss { sheet: sheet.name, pass: sheet.passes[at].name, cause, pieces, booklets })
    }
  }

  losses
}

// A pass that has wasted more than the ticket allows it. `booklets` is the worth of what's `over`.
pub data Excess {
  sheet: Text,
  pass: Text,
  allowed: Count,
  wasted: Count,
  over: Count,
  booklets: Count,
}

pub fn over_allowance(accounts: [Account]) -> List<Excess> {
  var excesses = List<Excess>()
  for account in accounts {
    for at in 0..account.route.piles.size {
      if excess_at(account, at) is some(excess) { excesses.push(excess) }
    }
  }

  excesses.sorted_by(excess => -excess.booklets)
}

fn excess_at(account: Account, at: Size) -> Excess? {
  (pass, pile) = (account.sheet.passes[at], account.route.piles[at])
  if pass.allow is none { return none }

  expected = waste.at_pass(account, at)
  in_runs = expected.share.of_run(pile.passed_on + pile.run_waste)
  wasted = pile.setup_waste + pile.run_waste + pile.missing

  // The setup that's allowed may be too large to add to.
  if wasted - in_runs <= expected.setup { return none }

  allowed = expected.setup + in_runs
  over = wasted - allowed
  booklets = booklets_worth(account, at, over)
  Excess { sheet: account.sheet.name, pass: pass.name, allowed, wasted, over, booklets }
}

fn booklets_worth(account: Account, at: Size, pieces: Count) -> Count {
  pieces * account.route.yields[at] / account.sheet.per_booklet
}

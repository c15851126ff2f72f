// Where a job's paper was lost, ranked by what that cost at the binder.
import ./job { Account }
import ./pile { Count }

pub table Cause | label: Str {
  setup_waste   | "setup waste"
  run_waste     | "run waste"
  missing       | "missing before the pass"
}

// `booklets` is how many the lost pieces would have supplied, which lets losses before and after a
// cut be compared.
pub data Loss { sheet: Text, pass: Text, cause: Cause, pieces: Count, booklets: Count }

pub fn worst_first(accounts: [Account]) -> List<Loss> {
  accounts.flat_map(losses_of).sorted_by(loss => -loss.booklets)
}

fn losses_of(account: Account) -> List<Loss> {
  sheet = account.sheet
  var losses = List<Loss>()
  for at, pile in account.route.piles {
    for cause in Cause.all {
      pieces = match cause {
        :setup_waste => pile.setup_waste
        :run_waste => pile.run_waste
        :missing => pile.missing
      }

      if pieces == 0 { continue }
      booklets = pieces * account.route.yields[at] / sheet.per_booklet
      losses.push(Loss { sheet: sheet.name, pass: sheet.passes[at].name, cause, pieces, booklets })
    }
  }

  losses
}

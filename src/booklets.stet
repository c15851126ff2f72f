// How many complete booklets the finished sheets make.
import ./job { Account }
import ./pile { Count }

pub fn supplied_by(account: Account) -> Count { account.route.finished / account.sheet.per_booklet }

pub fn possible(accounts: [Account]) -> Count {
  require accounts.size > 0

  // No booklet lacks a sheet.
  claim every account in accounts { result * account.sheet.per_booklet <= account.route.finished }

  // One more would.
  claim any account in accounts {
    (result + 1) * account.sheet.per_booklet > account.route.finished
  }

  supplied_by(accounts.min_by(supplied_by) else never)
}

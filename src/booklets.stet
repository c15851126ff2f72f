// How many complete booklets the finished sheets make.
import ./counter_log { Row, Work }
import ./job { Account, Job }
import ./pile { Count }
import ./route

pub fn supplied_by(account: Account) -> Count { account.route.finished / account.sheet.per_booklet }

pub fn possible(accounts: [Account]) -> Count {
  require accounts.size > 0

  // No booklet lacks a sheet.
  claim every account in accounts { result * account.sheet.per_booklet <= account.route.finished }

  // One more would.
  claim any account in accounts {
    (result + 1) * account.sheet.per_booklet > account.route.finished
  }

  supplied_by(accounts.min_by(supplied_by) else never)
}

// The logs bear out this many booklets. Every pass of every sheet soundly counted enough good
// pieces for them. Unless there's a doubt, some sheet's last pass counted too few for one more.
pub spec fn are_borne_out(count: Int, rebuilt: Job, machines: [List<Row>]) -> Bool {
  (every account in rebuilt.accounts {
    every at, pass in account.sheet.passes {
      work = Work { job: rebuilt.ticket.job, sheet: account.sheet.name, pass: pass.name }
      account.route.yields.get(at) is some(pieces)
        and count * account.sheet.per_booklet * pass.counts_as
          <= job.soundly_counted(machines, work, :good) * pieces
    }
  })
    and (rebuilt.doubts.size > 0 or any sheet in rebuilt.ticket.sheets {
      pass = sheet.passes[sheet.passes.size - 1]
      work = Work { job: rebuilt.ticket.job, sheet: sheet.name, pass: pass.name }
      (count + 1) * sheet.per_booklet * pass.counts_as
        > job.counted(machines, work, :good) * pass.cuts_into
    })
}

pub proof fn follow_from_logs(count: Int, rebuilt: Job, machines: [List<Row>]) {
  require rebuilt.follows_ticket() and rebuilt.credits_rightly(machines)
  require every account in rebuilt.accounts {
    count * account.sheet.per_booklet <= account.route.finished
  }

  require any account in rebuilt.accounts {
    (count + 1) * account.sheet.per_booklet > account.route.finished
  }

  claim are_borne_out(count, rebuilt, machines)

  prove every account in rebuilt.accounts {
    every at in 0..account.route.piles.size {
      account.route.finished <= account.route.piles[at].fed(:good) * account.route.yields[at]
    }
  } by {
    route.finished_went_through(account.route, at)
  }

  prove every account in rebuilt.accounts {
    every at, pass in account.sheet.passes {
      work = Work { job: rebuilt.ticket.job, sheet: account.sheet.name, pass: pass.name }
      count * account.sheet.per_booklet * pass.counts_as
        <= job.soundly_counted(machines, work, :good) * account.route.yields[at]
    }
  } by {
    holds_of_counts(
      count * account.sheet.per_booklet,
      account.route.piles[at].fed(:good),
      account.route.yields[at],
      pass.counts_as,
      job.soundly_counted(
        machines,
        Work { job: rebuilt.ticket.job, sheet: account.sheet.name, pass: pass.name },
        :good,
      ),
    )
  }
}

// If a pass fed enough for what's needed, its counter showed enough too.
proof fn holds_of_counts(needed: Int, fed: Int, each_yields: Int, counts_as: Int, shown: Int) {
  require each_yields > 0 and counts_as > 0
  require needed <= fed * each_yields and fed * counts_as <= shown
  claim needed * counts_as <= shown * each_yields
}

// sheets TICKET LOG...
// sheets --plan TICKET [LOG...]
//
// Only this module reads files or prints. job.stet rebuilds the job, plan.stet plans the rest of
// it, and report.stet words them.
import cli
import io
import system
import ./booklets
import ./counter_log { Row }
import ./history
import ./job { Job }
import ./plan
import ./report
import ./ticket { Ticket }

// Rebuilds a print job from its counter logs, and says where the paper went. Exits with 0 if the
// order can be bound, 1 if it's short, 2 for bad input, and 3 if the report can't be written.
data Options {
  plan: Bool,  // print what each pass has to feed, and exit with 1 if that takes fresh sheets
  ticket: cli.File,  // the job ticket, in JSON
  logs: List<cli.File>,  // the machines' counter logs, in CSV
} where plan or logs.size > 0, "give at least one LOG, or ask for a --plan"

Options is cli.Cli { ticket as "TICKET", logs as "LOG" }

type BadInput { message: Text }

fn read_text(file: cli.File) -> Text {
  claim if succeeds {
    any io.read_text(path, _) returned text { path == file.path() and text == result }
  }

  io.read_text(file.path()) catch e { fail BadInput { message: "{e.unquoted()}" } }
}

fn read_ticket(file: cli.File) -> Ticket {
  claim if succeeds {
    result.has_distinct_names()
      and any read_text(read) returned text { read == file and ticket.parse(text) == result }
  }

  text = read_text(file)
  ticket.parse(text) catch e { fail BadInput { message: "{file.text()}: {e.message}" } }
}

fn read_log(file: cli.File) -> List<Row> {
  claim if succeeds {
    any read_text(read) returned text {
      read == file and counter_log.parse(file.text(), text) == result
    }
  }

  text = read_text(file)
  counter_log.parse(file.text(), text) catch e {
    fail BadInput { message: "{file.text()}: {e.message}" }
  }
}

fn read_logs(files: [cli.File]) -> List<List<Row>> {
  claim if succeeds {
    result.size == files.size and every at, file in files {
      any read_log(read) returned rows { read == file and rows == result[at] }
    }
  }

  files.map(read_log)
}

fn read_job(options: Options) -> Job {
  claim if succeeds {
    any read_ticket(file) returned given { file == options.ticket and result.ticket == given }
  }

  claim if succeeds {
    any read_logs(files) returned logs {
      files == options.logs
        and if history.of_each_machine(logs) returns machines {
          result.follows_ticket()
            and result.accounts_for(machines)
            and result.credits_rightly(machines)
            and booklets.are_borne_out(booklets.possible(result.accounts), result, machines)
        }
    }
  }

  given = read_ticket(options.ticket)
  logs = read_logs(options.logs)
  spec machines = history.of_each_machine(logs)
  rebuilt = job.rebuild(given, logs) catch job.TooManyPieces(e) {
    fail BadInput { message: "the counts for {e.sheet} are too large to add up" }
  }

  proof booklets.follow_from_logs(booklets.possible(rebuilt.accounts), rebuilt, machines)
  rebuilt
}

fn print_plan(rebuilt: Job, has_logs: Bool) -> u8 {
  // Nothing is printed unless every sheet has a plan.
  claim io.write_stdout.calls.size <= 1
  claim if plan.for_job failed _ { result == 2 and io.write_stdout never called }

  // Once the plan is written, the exit code says whether it takes fresh sheets.
  claim every plan.for_job(used) returned planned {
    used == rebuilt
      and if io.write_stdout returned _ {
        result == if planned.sheets.all(sheet => sheet.fresh_sheets == 0) { 0 } else { 1 }
      } else {
        result == 3
      }
  }

  planned = plan.for_job(rebuilt) catch e {
    return io.report(2, "sheets: {system.unquoted_line(e.message())}")
  }

  io.write_stdout(report.render_plan(rebuilt, planned, has_logs)) catch e {
    return io.report(3, "sheets: the plan is incomplete: {e.unquoted()}")
  }

  if planned.needs_paper() { 1 } else { 0 }
}

fn main() -> u8 {
  // The only output is for the job that the command line's files give. Unless that asks for a plan,
  // it opens with the job's booklets.
  claim io.write_stdout.calls.size <= 1
  claim before io.write_stdout(text) {
    any read_job(used) returned rebuilt {
      (used.plan
          or text.starts_with(
            report.opening(rebuilt.ticket.job, booklets.possible(rebuilt.accounts))
          ))
        and any cli.read<Options>(_, _, _, _, _) returned asked { asked == used }
    }
  }

  // Once that's written, the exit code says whether they fill the order.
  claim every read_job(used) returned rebuilt {
    is_filled = booklets.possible(rebuilt.accounts) >= rebuilt.ticket.booklets
    used.plan
      or if io.write_stdout returned _ {
        result == if is_filled { 0 } else { 1 }
      } else {
        result == 3
      }
  }

  // A plan is for that job too, and gives the exit code.
  claim after read_job(used) returned rebuilt {
    not used.plan
      or any print_plan(planned, _) returned code { planned == rebuilt and result == code }
  }

  claim if read_job failed _ { result == 2 }

  options = cli.read<Options>("sheets") catch e { return cli.report(e) }
  rebuilt = read_job(options) catch e {
    return io.report(2, "sheets: {system.unquoted_line(e.message)}")
  }

  if options.plan { return print_plan(rebuilt, has_logs: options.logs.size > 0) }

  io.write_stdout(report.render(rebuilt)) catch e {
    return io.report(3, "sheets: the report is incomplete: {e.unquoted()}")
  }

  if booklets.possible(rebuilt.accounts) < rebuilt.ticket.booklets { 1 } else { 0 }
}

// sheets TICKET LOG...
//
// Only this module reads files or prints. job.stet rebuilds the job, and report.stet words it.
import cli
import io
import system
import ./booklets
import ./counter_log { Row }
import ./job { Job }
import ./report
import ./ticket { Ticket }

// Rebuilds a print job from its counter logs, and says where the paper went. Exits with 0 if the
// order can be bound, 1 if it's short, 2 for bad input, and 3 if the report can't be written.
data Options {
  ticket: cli.File,  // the job ticket, in JSON
  logs: Logs,        // the machines' counter logs, in CSV
}

type Logs = List<cli.File> where it.size > 0

Options is cli.Cli { ticket as "TICKET", logs as "LOG" }

type BadInput { message: Text }

fn read_text(file: cli.File) -> Text {
  io.read_text(file.path()) catch e { fail BadInput { message: "{e.unquoted()}" } }
}

fn read_ticket(file: cli.File) -> Ticket {
  text = read_text(file)
  ticket.parse(text) catch e { fail BadInput { message: "{file.text()}: {e.message}" } }
}

fn read_log(file: cli.File) -> List<Row> {
  text = read_text(file)
  counter_log.parse(file.text(), text) catch e {
    fail BadInput { message: "{file.text()}: {e.message}" }
  }
}

fn read_job(options: Options) -> Job {
  job.rebuild(read_ticket(options.ticket), options.logs.map(read_log)) catch job.TooManyPieces(e) {
    fail BadInput { message: "the counts for {e.sheet} are too large to add up" }
  }
}

fn main() -> u8 {
  options = cli.read<Options>("sheets") catch e { return cli.report(e) }
  rebuilt = read_job(options) catch e {
    return io.report(2, "sheets: {system.unquoted_line(e.message)}")
  }

  io.write_stdout(report.render(rebuilt)) catch e {
    return io.report(3, "sheets: the report is incomplete: {e.unquoted()}")
  }

  if booklets.possible(rebuilt.accounts) < rebuilt.ticket.booklets { 1 } else { 0 }
}

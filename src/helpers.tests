// A shorthand for logs in tests.
import time
import ./counter_log { Row }
import ./job { Job }
import ./ticket

pub const header = "time,machine,event,counter,job,sheet,pass"

pub fn at(clock: Str) -> Moment {
  time.parse("2027-01-04T{clock}:00Z") else panic("not a time")
}

// Turns rows such as "08:00 press run 0 7/cover/print; 09:00 press stop 50" into CSV. A line break
// also separates rows.
pub fn log_text(shorthand: Str) -> Text {
  var text = "{header}\n"
  for row in shorthand.replace("\n", ";").split(';') {
    words = row.words().list()
    work = words.get(4) else "//"
    text.add("2027-01-04 {words[..4].join(",")},{work.replace("/", ",")}\n")
  }

  text
}

pub fn log(shorthand: Str, file: Str = "log") -> List<Row> {
  counter_log.parse(file, log_text(shorthand))
}

// Job 7 is 100 booklets. Each has a cover, which is printed four up, and two inner leaves.
pub const ticket_text = """
  \{"job": "7", "booklets": 100, "sheets": [
    \{"name": "cover", "passes": [
      \{"name": "print"}, \{"name": "cut", "cuts_into": 4}, \{"name": "fold"}]},
    \{"name": "inner", "per_booklet": 2, "passes": [\{"name": "print"}]}]}
  """

pub fn job_of(take logs: List<List<Row>>, given: Str = ticket_text) -> Job {
  job.rebuild(ticket.parse(given), logs)
}

pub fn job_from(shorthand: Str, given: Str = ticket_text) -> Job { job_of([log(shorthand)], given) }

// Gives a ticket's binder this allowance.
pub fn with_binding(allowance: Str, given: Str = ticket_text) -> Text {
  given.replace(`"sheets"`, "\"binding\": {allowance}, \"sheets\"")
}

// Says what a piece counts as at each of a ticket's passes that has this name.
pub fn counting(pass: Str, counts_as: Int, given: Str = ticket_text) -> Text {
  given.replace("\"{pass}\"", "\"{pass}\", \"counts_as\": {counts_as}")
}

// Gives an allowance to each of a ticket's passes that has this name.
pub fn allowing(pass: Str, allowance: Str, given: Str = ticket_text) -> Text {
  given.replace("\"{pass}\"", "\"{pass}\", \"allow\": {allowance}")
}

// These write a ticket for job 7. What isn't given is left out, so that the program fills it in.
pub fn ticket_for(booklets: Int, sheets: [Text]) -> Text {
  "\{\"job\": \"7\", \"booklets\": {booklets}, \"sheets\": [{sheets.join(", ")}]}"
}

pub fn sheet(name: Str, passes: [Text], per_booklet: Int? = none) -> Text {
  "\{\"name\": \"{name}\"{field("per_booklet", per_booklet)}, \"passes\": [{passes.join(", ")}]}"
}

// `counts_as` and `allow` are JSON, so that a test can give a bad one.
pub fn pass(name: Str, cuts_into: Int? = none, counts_as: Str? = none, allow: Str? = none) -> Text {
  numbers = field("cuts_into", cuts_into) + field("counts_as", counts_as)
  "\{\"name\": \"{name}\"{numbers}{field("allow", allow)}}"
}

fn field<T: Shown>(name: Str, value: T?) -> Text {
  if value is some(given) { ", \"{name}\": {given}" } else { "" }
}

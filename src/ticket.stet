// The job ticket: the sheets in each booklet, and the passes that they need.
import json { Json }
import ./allowance { Allowance }
import ./pile { Positive }

// Log cells are trimmed, so a name with spaces around it could never be matched.
pub type Name = Text
  where is_name(it), "can't be empty, have spaces around it or hold control characters"

// `counts_as` is how far a machine's counter moves for each piece that's fed in at this pass.
pub data Pass {
  name: Name,
  cuts_into: Positive = 1,
  counts_as: Positive = 1,
  allow: Allowance? = none,
}

Pass is Json { null_is_none = false }

// `per_booklet` is how many finished pieces of this sheet go into one booklet.
pub data Sheet { name: Name, per_booklet: Positive = 1, passes: List<Pass> }
  where passes.size > 0, "needs at least one pass"

pub data Ticket {
  job: Name,
  booklets: Positive,
  binding: Allowance = Allowance {},
  sheets: List<Sheet>,
} where sheets.size > 0, "needs at least one sheet"

Ticket is Json

pub data InvalidTicket { message: Text }

// The finished pieces of a sheet that the order takes.
pub fn Ticket.needs(self, sheet: Sheet) -> Positive { @booklets * sheet.per_booklet }

pub fn is_name(text: Str) -> Bool {
  not text.is_empty() and text.trim() == text and not text.chars.any(c => c.is_unsafe_to_print())
}

// A log's row can then mean only one pass of one sheet.
pub spec fn Ticket.has_distinct_names(self) -> Bool {
  are_distinct(@sheets.map(sheet => sheet.name))
    and @sheets.all(sheet => sheet.has_distinct_names())
}

pub spec fn Sheet.has_distinct_names(self) -> Bool { are_distinct(@passes.map(pass => pass.name)) }

pub spec fn are_distinct(names: [Name]) -> Bool {
  every second in 0..names.size {
    every first in 0..second { names[first] != names[second] }
  }
}

pub fn parse(text: Str) -> Ticket {
  claim if succeeds { result.has_distinct_names() }

  ticket = json.decode_strict<Ticket>(text) catch e { fail InvalidTicket { message: "{e}" } }
  if first_repeat(ticket.sheets.map(sheet => sheet.name)) is some(name) {
    fail InvalidTicket { message: "two sheets are called {name}" }
  }

  for sheet in ticket.sheets { check_sheet(sheet, ticket.booklets) }

  ticket
}

fn check_sheet(sheet: Sheet, booklets: Positive) {
  claim if succeeds { sheet.has_distinct_names() }

  if first_repeat(sheet.passes.map(pass => pass.name)) is some(name) {
    fail InvalidTicket { message: "two passes of {sheet.name} are called {name}" }
  }

  if booklets.checked_mul(sheet.per_booklet) is none or pieces_per_sheet(sheet) is none {
    fail InvalidTicket { message: "{sheet.name} has too many pieces to count" }
  }
}

// Returns none if the number is too large for an Int.
pub fn pieces_per_sheet(sheet: Sheet) -> Int? {
  var pieces = 1
  for pass in sheet.passes { pieces = try pieces.checked_mul(pass.cuts_into) }
  pieces
}

fn first_repeat(names: [Name]) -> Text? {
  claim if result is none { are_distinct(names) }

  var seen = Set<Text>()
  for name in names {
    if seen.has(name) { return name }
    seen.add(name)
  }

  none
}

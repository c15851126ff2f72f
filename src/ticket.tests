import ./allowance { Percent }
import ./helpers { allowing, with_binding }

const cover = `{"name": "cover", "passes": [{"name": "print"}, {"name": "cut", "cuts_into": 4}]}`

fn with_sheets(sheets: Str) -> Text {
  "\{\"job\": \"7\", \"booklets\": 100,\n\"sheets\": [{sheets}]}"
}

fn refusal(sheets: Str) -> Text {
  _ = parse(with_sheets(sheets)) catch e { return e.message }
  "accepted"
}

test "a sheet is used once and left whole, unless the ticket says otherwise" {
  passes: List<Pass> = [Pass { name: "print", cuts_into: 1 }, Pass { name: "cut", cuts_into: 4 }]
  expect parse(with_sheets(cover))
    == Ticket { job: "7", booklets: 100, sheets: [Sheet { name: "cover", per_booklet: 1, passes }] }
}

test "names have to tell sheets and passes apart" {
  expect refusal("{cover}, {cover}") == "two sheets are called cover"
  expect refusal(cover.replace("print", "cut")) == "two passes of cover are called cut"
}

test "a name has to be one that a log can match and a terminal can show" {
  expect refusal(cover.replace("cover", each("", " cover", `a\u001bb`)))
    == `"sheets[0].name": can't be empty, have spaces around it or hold control characters`
}

test "a misspelled cut isn't taken for no cut" {
  expect refusal(cover.replace("cuts_into", "cut_into"))
    == `"sheets[0].passes[1]": line 2: cut_into isn't allowed here. Did you mean cuts_into?`
}

test "a ticket with no sheets, a sheet with no passes and a cut into 0 are refused" {
  expect refusal("").ends_with("needs at least one sheet")
  expect refusal(`{"name": "cover", "passes": []}`).ends_with("needs at least one pass")
  expect refusal(cover.replace("4", "0")) == `"sheets[0].passes[1].cuts_into": must be at least 1`
}

fn counting_as(value: Str) -> Text { cover.replace("4", "4, \"counts_as\": {value}") }

test "a piece counts as 1 unless its pass says otherwise, whatever it's cut into" {
  counts_as = each(1, 3, 4, Int.max_value())
  passes = parse(with_sheets(counting_as("{counts_as}"))).sheets[0].passes
  expect passes.map(pass => (pass.cuts_into, pass.counts_as)) == [(1, 1), (4, counts_as)]
}

test "a `counts_as` that isn't a whole number from 1 up is refused by name" {
  too_large = "9223372036854775808"
  value = each("0", "-2", "1.5", "2.0", "1e400", too_large, `"2"`, "null", "true", "[2]", `{}`)
  expect refusal(counting_as(value)).starts_with(`"sheets[0].passes[1].counts_as": `)
}

test "the pieces in a sheet and in the order have to be countable" {
  huge = Int.max_value() / 2
  sheet = each(
    cover.replace(`"print"`, "\"print\", \"cuts_into\": {huge}"),
    cover.replace(`"cover"`, "\"cover\", \"per_booklet\": {huge}"),
  )
  expect refusal(sheet) == "cover has too many pieces to count"
}

test "a slip in the JSON is given with its line" { expect refusal("{cover},").contains("line 2") }

// Gives the same allowance to the cover's print or to the binder, and returns it as it was read.
fn read_allowance(text: Str, is_binding: Bool) -> Allowance? {
  plain = with_sheets(cover)
  if is_binding { return parse(with_binding(text, plain)).binding }

  parse(allowing("print", text, plain)).sheets[0].passes[0].allow
}

test "an allowance may leave out its setup, its percent or both" {
  is_binding = each(false, true)
  percent = Percent { hundredths: 250 }
  expect read_allowance(`{"setup": 40, "percent": 2.5}`, is_binding)
    == Allowance { setup: 40, percent }
  expect read_allowance(`{"setup": 0}`, is_binding) == Allowance { setup: 0 }
  expect read_allowance(`{"percent" : 2.500 }`, is_binding) == Allowance { percent }
  expect read_allowance(`{}`, is_binding) == Allowance {}
}

test "every percent from 0 to 99.99 is read exactly" {
  for hundredths in 0..=9999 {
    text = "\{\"percent\": {hundredths / 100}.{(hundredths % 100).zero_pad(2)}}"
    expect read_allowance(text, is_binding: true) == Allowance { percent: Percent { hundredths } }
  }
}

test "a percent that isn't in hundredths from 0 to 99.99 is refused" {
  percent = each("100", "99.991", "2.125", "-0.01", "1e400", `"2.5"`, ` "2"`, "null", "true", "[]")
  expect refusal(cover.replace(`"print"`, "\"print\", \"allow\": \{\"percent\": {percent}}"))
    == `"sheets[0].passes[0].allow.percent": must be a number from 0 to 99.99, in hundredths`
}

test "an allowance that isn't just a whole setup and a percent is refused" {
  text = each(
    `{"setup": -1}`,
    `{"setup": 1.5}`,
    `{"setup": "4"}`,
    `{"setup": null}`,
    `{"percent": 100}`,
    `{"setups": 4}`,
    `{"setup": 4, "setup": 5}`,
    "null",
    "4",
    "[]",
  )
  expect read_allowance(text, each(false, true)) fails InvalidTicket { .. }
}

const cover = `{"name": "cover", "passes": [{"name": "print"}, {"name": "cut", "cuts_into": 4}]}`

fn with_sheets(sheets: Str) -> Text {
  "\{\"job\": \"7\", \"booklets\": 100,\n\"sheets\": [{sheets}]}"
}

fn refusal(sheets: Str) -> Text {
  _ = parse(with_sheets(sheets)) catch e { return e.message }
  "accepted"
}

test "a sheet is used once and left whole, unless the ticket says otherwise" {
  passes: List<Pass> = [Pass { name: "print", cuts_into: 1 }, Pass { name: "cut", cuts_into: 4 }]
  expect parse(with_sheets(cover))
    == Ticket { job: "7", booklets: 100, sheets: [Sheet { name: "cover", per_booklet: 1, passes }] }
}

test "names have to tell sheets and passes apart" {
  expect refusal("{cover}, {cover}") == "two sheets are called cover"
  expect refusal(cover.replace("print", "cut")) == "two passes of cover are called cut"
}

test "a name has to be one that a log can match and a terminal can show" {
  expect refusal(cover.replace("cover", each("", " cover", `a\u001bb`)))
    == `"sheets[0].name": can't be empty, have spaces around it or hold control characters`
}

test "a misspelled cut isn't taken for no cut" {
  expect refusal(cover.replace("cuts_into", "cut_into"))
    == `"sheets[0].passes[1]": line 2: cut_into isn't allowed here. Did you mean cuts_into?`
}

test "nothing may be empty or zero" {
  expect refusal("").ends_with("needs at least one sheet")
  expect refusal(`{"name": "cover", "passes": []}`).ends_with("needs at least one pass")
  expect refusal(cover.replace("4", "0")) == `"sheets[0].passes[1].cuts_into": must be at least 1`
}

test "the pieces in a sheet and in the order have to be countable" {
  huge = Int.max_value() / 2
  sheet = each(
    cover.replace(`"print"`, "\"print\", \"cuts_into\": {huge}"),
    cover.replace(`"cover"`, "\"cover\", \"per_booklet\": {huge}"),
  )
  expect refusal(sheet) == "cover has too many pieces to count"
}

test "a slip in the JSON is given with its line" { expect refusal("{cover},").contains("line 2") }

import ./helpers { allowing, job_from, with_binding }

test "a reprint stays on the list until it has been through every pass" {
  short = """
    08:00 press setup 0 7/cover/print; 08:30 press run 9; 09:00 press run 32 7/inner/print
    10:00 press stop 232
    09:00 cutter run 0 7/cover/cut; 09:30 cutter stop 23
    10:00 folder run 0 7/cover/fold; 11:00 folder stop 90
    """
  expect remedies(job_from(short)).lines() == [
    "To fill the order",
    "  cover: finish the 2 waiting at fold.",
    "  cover: reprint at least 2 sheets, or 11 to allow for waste.",
  ]

  printed = "{short}; 12:00 press run 232 7/cover/print; 12:30 press stop 235"
  expect remedies(job_from(printed)).lines() == [
    "To fill the order",
    "  cover: finish the 3 waiting at cut.",
    "  cover: finish the 2 waiting at fold.",
    "  cover: no reprint yet, with 4 finished pieces to spare.",
  ]

  cut = "{printed}; 13:00 cutter run 23; 13:10 cutter stop 26"
  expect remedies(job_from("{cut}; 14:00 folder run 90; 14:10 folder stop 100")) == ""
}

test "a sheet that hasn't been started, or has only been spoiled, gets no allowance" {
  expect remedies(job_from("08:00 press spoil 0 7/inner/print; 09:00 press stop 5")).lines() == [
    "To fill the order",
    "  cover: print at least 25 sheets.",
    "  inner: reprint at least 200 sheets, though at this rate of waste that won't be enough.",
  ]
}

// The inner leaves are finished, and the order's 100 covers are waiting at the folder.
const unfolded = """
  08:00 press run 0 7/cover/print; 09:00 press run 25 7/inner/print; 10:00 press stop 225
  09:00 cutter run 0 7/cover/cut; 09:30 cutter stop 25
  """

test "a sheet that fills the order is listed until it has enough for the binder" {
  expect remedies(job_from(unfolded, with_binding(`{"setup": 1}`))).lines() == [
    "To fill the order",
    "  cover: finish the 100 waiting at fold.",
    "  cover: reprint 1 sheet to allow for waste.",
    "  inner: reprint 2 sheets to allow for waste.",
  ]

  folded = "{unfolded}; 10:00 folder run 0 7/cover/fold; 11:00 folder stop 100"
  expect remedies(job_from(folded, with_binding(`{"setup": 0}`))) == ""
}

test "a sheet with no plan is warned of, even if it needs no reprint without waste" {
  spoiled = """
    08:00 press run 0 7/cover/print; 09:00 press run 26 7/inner/print; 10:00 press stop 226
    09:00 cutter run 0 7/cover/cut; 09:30 cutter stop 26
    10:00 folder spoil 0 7/cover/fold; 11:00 folder stop 3
    """
  warning = "though at this rate of waste that won't be enough."
  expect remedies(job_from(spoiled)).lines()[1..] == [
    "  cover: finish the 101 waiting at fold.",
    "  cover: no reprint yet, with 1 finished piece to spare, {warning}",
  ]

  expect remedies(job_from(unfolded, with_binding("\{\"setup\": {Int.max_value()}}"))).lines()[2..]
    == [
      "  cover: no reprint yet, with 0 finished pieces to spare, {warning}",
      "  inner: no reprint yet, with 0 finished pieces to spare, {warning}",
    ]
}

test "losses are ranked by the booklets that they cost, and not by pieces" {
  job = job_from("""
    08:00 press run 0 7/cover/print; 09:00 press setup 40 7/inner/print; 09:10 press stop 71
    09:00 cutter spoil 0 7/cover/cut; 09:10 cutter run 6; 09:30 cutter stop 40
    10:00 folder run 0 7/cover/fold; 11:00 folder empty 116
    """)
  expect loss_table(job).lines() == [
    "Where the paper went",
    "  Sheet  Pass   Cause                    Pieces  Booklets' worth",
    "  cover  cut    run waste                     6               24",
    "  cover  fold   missing before the pass      20               20",
    "  inner  print  setup waste                  31               15",
  ]
}

// The inner leaves take setups of 20 and 15, and their runs spoil 30 of 1,000.
const set_up_twice = """
  08:00 press setup 0 7/inner/print; 08:10 press run 20; 08:30 press stop 520
  09:00 press setup 520; 09:10 press spoil 535; 09:15 press run 565; 10:00 press stop 1035
  """

fn excess_with(allowance: Str) -> List<(Int, Int)> {
  job = job_from(set_up_twice, allowing("print", allowance))
  losses.over_allowance(job.accounts).map(excess => (excess.allowed, excess.wasted))
}

test "a pass is allowed one setup and the percent of its runs, and listed only if it's over" {
  expect excess_with(`{"setup": 20, "percent": 1.1}`) == [(31, 65)]
  expect excess_with(`{"setup": 20, "percent": 1.11}`) == [(32, 65)]
  expect excess_with(`{"setup": 34, "percent": 3}`) == [(64, 65)]
  expect excess_with(`{"setup": 35, "percent": 3}`) == []
  expect excess_with("\{\"setup\": {Int.max_value()}, \"percent\": 99.99}") == []
}

test "what an allowance leaves out is the waste so far, but a pass with none is never over" {
  expect excess_with(`{"setup": 0}`) == [(30, 65)]
  expect excess_with(`{"percent": 0}`) == [(20, 65)]
  expect excess_with(`{}`) == [(50, 65)]
  expect excess_table(job_from(set_up_twice)) == ""
}

test "an excess includes missing paper, and is ranked by the booklets that it cost" {
  strict = `{"setup": 1, "percent": 0}`
  rows = """
    08:00 press run 0 7/cover/print; 09:00 press setup 40 7/inner/print; 09:10 press stop 72
    09:00 cutter spoil 0 7/cover/cut; 09:10 cutter run 6; 09:30 cutter stop 40
    10:00 folder run 0 7/cover/fold; 11:00 folder empty 114
    """
  job = job_from(rows, allowing("print", strict, allowing("cut", strict, allowing("fold", strict))))
  expect excess_table(job).lines() == [
    "Over the allowance",
    "  Sheet  Pass   Allowed  Wasted  Over  Booklets' worth",
    "  cover  fold         1      22    21               21",
    "  cover  cut          1       6     5               20",
    "  inner  print        1      32    31               15",
  ]
}

// The owner's cases on plans and allowances.
import server/scenarios { CommandResult }
import ../helpers { log_text, pass, sheet, ticket_for, with_binding }
import ./command { expect_result }

test "a job is planned from its ticket alone" with scenarios {
  unbound = ticket_for(1000, [
    sheet("cover", [
      pass("print", allow: `{"setup": 40, "percent": 2.5}`),
      pass("cut", cuts_into: 4, allow: `{"setup": 3}`),
      pass("fold", allow: `{"setup": 20, "percent": 2}`),
    ]),
    sheet(
      "ruled",
      [
        pass("front", allow: `{"setup": 50, "percent": 1}`),
        pass("back", allow: `{"setup": 50, "percent": 1.5}`),
        pass("cut", cuts_into: 2),
      ],
      per_booklet: 3,
    ),
  ])
  ticket = with_binding(`{"setup": 10, "percent": 2}`, unbound)
  stdout = """
    Job 7: plan 1,031 sets for an order of 1,000.

    Paper to print
      Sheet  Needed  Finished  Fresh sheets
      cover   1,031         0           319
      ruled   3,093         0         1,688

    Plan for cover
      Pass   Waiting   Feed  Setup waste  Run waste  Pass on
      print        0    319           40          7      272
      cut          0    272            3          0      269
      fold         0  1,073           20         22    1,031

    Plan for ruled
      Pass   Waiting   Feed  Setup waste  Run waste  Pass on
      front        0  1,688           50         17    1,621
      back         0  1,621           50         24    1,547
      cut          0  1,547            0          0    1,547

    """
  expect_result(ticket, [], CommandResult { exit_code: 1, stdout }, "--plan")
}

test "a plan uses the waste so far and the waiting piles, and lists the doubts" with scenarios {
  unbound = ticket_for(1000, [
    sheet("cover", [
      pass("print", allow: `{"setup": 40, "percent": 2.5}`),
      pass("cut", cuts_into: 4),
      pass("fold", allow: `{"setup": 25}`),
    ]),
    sheet("insert", [pass("print", allow: `{"setup": 30}`)]),
  ])
  ticket = with_binding(`{"percent": 2}`, unbound)
  shop = """
    08:00 press setup 0 7/cover/print; 08:20 press run 35; 08:40 press setup 255 7/insert/print
    08:50 press run 285; 09:20 press stop 1335; 09:00 cutter setup 0 7/cover/cut
    09:05 cutter run 3; 09:20 cutter empty 200; 09:30 folder setup 0 7/cover/fold
    09:40 folder run 18; 09:50 folder spoil 398; 09:55 folder run 418; 10:00 folder read 418
    10:10 cutter read 207
    """
  stdout = """
    Job 7: plan 1,021 sets for an order of 1,000.
    Check 1 doubt about the logs, listed at the end.

    Paper to print
      Sheet   Needed  Finished  Fresh sheets
      cover    1,021       380           129
      insert   1,021     1,050             0

    Plan for cover
      Pass   Waiting  Feed  Setup waste  Run waste  Pass on
      print        0   129           40          3       86
      cut          0    86            3          0       83
      fold       370   700           25         34      641

    Doubts (these pieces are in no total)
      shop.csv:15: cutter counted 7 outside any setup or run.

    """
  expect_result(
    ticket,
    [("shop.csv", log_text(shop))],
    CommandResult { exit_code: 1, stdout },
    "--plan",
  )
}

test "a folder that's still running needs no setup, and its percent is exact" with scenarios {
  ticket = ticket_for(1385, [
    sheet("cover", [
      pass("print", allow: `{"setup": 40}`),
      pass("fold", allow: `{"setup": 20, "percent": 1.1}`),
    ]),
  ])
  shop = """
    08:00 press run 0 7/cover/print; 08:30 press stop 1400; 09:00 folder setup 0 7/cover/fold
    09:05 folder run 4; 09:30 folder read 400
    """
  stdout = """
    Job 7: plan 1,385 sets for an order of 1,385.

    Paper to print
      Sheet  Needed  Finished  Fresh sheets
      cover   1,385       396             0

    Plan for cover
      Pass  Waiting   Feed  Setup waste  Run waste  Pass on
      fold    1,000  1,000            0         11      989

    """
  expect_result(ticket, [("shop.csv", log_text(shop))], CommandResult { stdout }, "--plan")
}

test "a pass that has spoiled all its runs leaves no plan" with scenarios {
  ticket = ticket_for(100, [sheet("cover", [pass("print"), pass("fold", allow: `{"setup": 5}`)])])
  shop = """
    08:00 press run 0 7/cover/print; 08:10 press stop 150; 09:00 folder spoil 0 7/cover/fold
    09:05 folder stop 30
    """
  stderr =
    "sheets: there's no plan for cover, since fold has spoiled all its runs, and has no percent\n"
  expect_result(
    ticket,
    [("shop.csv", log_text(shop))],
    CommandResult { exit_code: 2, stderr },
    "--plan",
  )
}

test "the setup that a waiting pile still faces calls for a reprint" with scenarios {
  ticket = ticket_for(1000, [sheet("cover", [pass("print"), pass("fold")])])
  shop = """
    08:00 press run 0 7/cover/print; 08:30 press stop 1005; 09:00 folder setup 0 7/cover/fold
    09:05 folder run 4; 09:30 folder stop 400
    """
  stdout = """
    Job 7: 396 complete booklets for an order of 1,000, 604 short.

    Finished sheets
      Sheet  Needed  Finished  Booklets
      cover   1,000       396       396  <- scarcest

    To fill the order
      cover: finish the 605 waiting at fold.
      cover: reprint 3 sheets to allow for waste.

    Where the paper went
      Sheet  Pass  Cause        Pieces  Booklets' worth
      cover  fold  setup waste       4                4

    Passes of cover
      Pass   Entered  Setup waste  Run waste  Missing  Waiting  Passed on  Cut into
      print    1,005            0          0        0        0      1,005
      fold     1,005            4          0        0      605        396

    """
  expect_result(ticket, [("shop.csv", log_text(shop))], CommandResult { exit_code: 1, stdout })
}

test "the report's figure for waste follows the ticket's allowances" with scenarios {
  ticket = ticket_for(1000, [
    sheet("cover", [
      pass("print", allow: `{"setup": 40, "percent": 2}`),
      pass("fold", allow: `{"setup": 20, "percent": 2}`),
    ]),
  ])
  shop = """
    08:00 press setup 0 7/cover/print; 08:20 press run 30; 08:40 press stop 930
    """
  stdout = """
    Job 7: 0 complete booklets for an order of 1,000, 1,000 short.

    Finished sheets
      Sheet  Needed  Finished  Booklets
      cover   1,000         0         0  <- scarcest

    To fill the order
      cover: finish the 900 waiting at fold.
      cover: reprint at least 100 sheets, or 184 to allow for waste.

    Where the paper went
      Sheet  Pass   Cause        Pieces  Booklets' worth
      cover  print  setup waste      30               30

    Passes of cover
      Pass   Entered  Setup waste  Run waste  Missing  Waiting  Passed on  Cut into
      print      930           30          0        0        0        900
      fold       900            0          0        0      900          0

    """
  expect_result(ticket, [("shop.csv", log_text(shop))], CommandResult { exit_code: 1, stdout })
}

test "a filled order is still short for the binder, and two passes are over" with scenarios {
  unbound = ticket_for(500, [
    sheet("cover", [
      pass("print", allow: `{"setup": 40, "percent": 2}`),
      pass("cut", cuts_into: 2, allow: `{"setup": 5, "percent": 0}`),
      pass("fold", allow: `{"setup": 20, "percent": 2}`),
    ]),
  ])
  ticket = with_binding(`{"setup": 10, "percent": 2}`, unbound)
  shop = """
    08:00 press setup 0 7/cover/print; 08:20 press run 40; 08:30 press setup 190 8/flyer/front
    09:00 press setup 220 7/cover/print; 09:15 press run 255; 09:30 press stop 395
    10:00 cutter setup 0 7/cover/cut; 10:05 cutter run 3; 10:20 cutter empty 270
    11:00 folder setup 0 7/cover/fold; 11:10 folder run 18; 11:30 folder spoil 318
    11:35 folder run 330; 11:50 folder empty 534
    """
  stdout = """
    Job 7: 504 complete booklets for an order of 500.

    Finished sheets
      Sheet  Needed  Finished  Booklets
      cover     500       504       504  <- scarcest

    To fill the order
      cover: reprint 65 sheets to allow for waste.

    Where the paper went
      Sheet  Pass   Cause                    Pieces  Booklets' worth
      cover  print  setup waste                  75              150
      cover  cut    missing before the pass      20               40
      cover  fold   setup waste                  18               18
      cover  fold   run waste                    12               12
      cover  cut    setup waste                   3                6

    Over the allowance
      Sheet  Pass   Allowed  Wasted  Over  Booklets' worth
      cover  print       46      75    29               58
      cover  cut          5      23    18               36

    Passes of cover
      Pass   Entered  Setup waste  Run waste  Missing  Waiting  Passed on  Cut into
      print      365           75          0        0        0        290
      cut        290            3          0       20        0        267       534
      fold       534           18         12        0        0        504

    Interrupted passes, joined above
      Sheet  Pass   Machine  From              To                Fed  Setup waste
      cover  print  press    2027-01-04 08:00  2027-01-04 08:30  190           40
      cover  print  press    2027-01-04 09:00  2027-01-04 09:30  175           35

    """
  expect_result(ticket, [("shop.csv", log_text(shop))], CommandResult { stdout })
}

// The owner's cases that have yet to be filed by subject in cases/.
import server/scenarios { CommandResult }
import ./helpers { log_text, pass, sheet, ticket_for, with_binding }
import ./cases/command { expect_result }

test "two ditto marks don't hide a jam" with scenarios {
  ticket = ticket_for(1000, [sheet("cover", [pass("print")])])
  press = """
    time,machine,event,counter,job,sheet,pass,notes
    2027-01-04 08:00,press,setup,0,7,cover,print,new plates
    2027-01-04 08:10,press,run,40,,,,"
    2027-01-04 08:30,press,spoil,540,,,,jam
    2027-01-04 08:40,press,run,640,,,,"
    2027-01-04 09:00,press,stop,1040,,,,

    """
  stderr =
    "sheets: press.csv: line 3: a cell holds a line break, so look for a stray quotation mark\n"
  expect_result(ticket, [("press.csv", press)], CommandResult { exit_code: 2, stderr })
}

test "a job is planned from its ticket alone" with scenarios {
  unbound = ticket_for(1000, [
    sheet("cover", [
      pass("print", allow: `{"setup": 40, "percent": 2.5}`),
      pass("cut", cuts_into: 4, allow: `{"setup": 3}`),
      pass("fold", allow: `{"setup": 20, "percent": 2}`),
    ]),
    sheet(
      "ruled",
      [
        pass("front", allow: `{"setup": 50, "percent": 1}`),
        pass("back", allow: `{"setup": 50, "percent": 1.5}`),
        pass("cut", cuts_into: 2),
      ],
      per_booklet: 3,
    ),
  ])
  ticket = with_binding(`{"setup": 10, "percent": 2}`, unbound)
  stdout = """
    Job 7: plan 1,031 sets for an order of 1,000.

    Paper to print
      Sheet  Needed  Finished  Fresh sheets
      cover   1,031         0           319
      ruled   3,093         0         1,688

    Plan for cover
      Pass   Waiting   Feed  Setup waste  Run waste  Pass on
      print        0    319           40          7      272
      cut          0    272            3          0      269
      fold         0  1,073           20         22    1,031

    Plan for ruled
      Pass   Waiting   Feed  Setup waste  Run waste  Pass on
      front        0  1,688           50         17    1,621
      back         0  1,621           50         24    1,547
      cut          0  1,547            0          0    1,547

    """
  expect_result(ticket, [], CommandResult { exit_code: 1, stdout }, "--plan")
}

test "the setup that a waiting pile still faces calls for a reprint" with scenarios {
  ticket = ticket_for(1000, [sheet("cover", [pass("print"), pass("fold")])])
  shop = """
    08:00 press run 0 7/cover/print; 08:30 press stop 1005; 09:00 folder setup 0 7/cover/fold
    09:05 folder run 4; 09:30 folder stop 400
    """
  stdout = """
    Job 7: 396 complete booklets for an order of 1,000, 604 short.

    Finished sheets
      Sheet  Needed  Finished  Booklets
      cover   1,000       396       396  <- scarcest

    To fill the order
      cover: finish the 605 waiting at fold.
      cover: reprint 3 sheets to allow for waste.

    Where the paper went
      Sheet  Pass  Cause        Pieces  Booklets' worth
      cover  fold  setup waste       4                4

    Passes of cover
      Pass   Entered  Setup waste  Run waste  Missing  Waiting  Passed on  Cut into
      print    1,005            0          0        0        0      1,005
      fold     1,005            4          0        0      605        396

    """
  expect_result(ticket, [("shop.csv", log_text(shop))], CommandResult { exit_code: 1, stdout })
}

test "a folder that's still running needs no setup, and its percent is exact" with scenarios {
  ticket = ticket_for(1385, [
    sheet("cover", [
      pass("print", allow: `{"setup": 40}`),
      pass("fold", allow: `{"setup": 20, "percent": 1.1}`),
    ]),
  ])
  shop = """
    08:00 press run 0 7/cover/print; 08:30 press stop 1400; 09:00 folder setup 0 7/cover/fold
    09:05 folder run 4; 09:30 folder read 400
    """
  stdout = """
    Job 7: plan 1,385 sets for an order of 1,385.

    Paper to print
      Sheet  Needed  Finished  Fresh sheets
      cover   1,385       396             0

    Plan for cover
      Pass  Waiting   Feed  Setup waste  Run waste  Pass on
      fold    1,000  1,000            0         11      989

    """
  expect_result(ticket, [("shop.csv", log_text(shop))], CommandResult { stdout }, "--plan")
}

test "a plan uses the waste so far and the waiting piles, and lists the doubts" with scenarios {
  unbound = ticket_for(1000, [
    sheet("cover", [
      pass("print", allow: `{"setup": 40, "percent": 2.5}`),
      pass("cut", cuts_into: 4),
      pass("fold", allow: `{"setup": 25}`),
    ]),
    sheet("insert", [pass("print", allow: `{"setup": 30}`)]),
  ])
  ticket = with_binding(`{"percent": 2}`, unbound)
  shop = """
    08:00 press setup 0 7/cover/print; 08:20 press run 35; 08:40 press setup 255 7/insert/print
    08:50 press run 285; 09:20 press stop 1335; 09:00 cutter setup 0 7/cover/cut
    09:05 cutter run 3; 09:20 cutter empty 200; 09:30 folder setup 0 7/cover/fold
    09:40 folder run 18; 09:50 folder spoil 398; 09:55 folder run 418; 10:00 folder read 418
    10:10 cutter read 207
    """
  stdout = """
    Job 7: plan 1,021 sets for an order of 1,000.
    Check 1 doubt about the logs, listed at the end.

    Paper to print
      Sheet   Needed  Finished  Fresh sheets
      cover    1,021       380           129
      insert   1,021     1,050             0

    Plan for cover
      Pass   Waiting  Feed  Setup waste  Run waste  Pass on
      print        0   129           40          3       86
      cut          0    86            3          0       83
      fold       370   700           25         34      641

    Doubts (these pieces are in no total)
      shop.csv:15: cutter counted 7 outside any setup or run.

    """
  expect_result(
    ticket,
    [("shop.csv", log_text(shop))],
    CommandResult { exit_code: 1, stdout },
    "--plan",
  )
}

test "a filled order is still short for the binder, and two passes are over" with scenarios {
  unbound = ticket_for(500, [
    sheet("cover", [
      pass("print", allow: `{"setup": 40, "percent": 2}`),
      pass("cut", cuts_into: 2, allow: `{"setup": 5, "percent": 0}`),
      pass("fold", allow: `{"setup": 20, "percent": 2}`),
    ]),
  ])
  ticket = with_binding(`{"setup": 10, "percent": 2}`, unbound)
  shop = """
    08:00 press setup 0 7/cover/print; 08:20 press run 40; 08:30 press setup 190 8/flyer/front
    09:00 press setup 220 7/cover/print; 09:15 press run 255; 09:30 press stop 395
    10:00 cutter setup 0 7/cover/cut; 10:05 cutter run 3; 10:20 cutter empty 270
    11:00 folder setup 0 7/cover/fold; 11:10 folder run 18; 11:30 folder spoil 318
    11:35 folder run 330; 11:50 folder empty 534
    """
  stdout = """
    Job 7: 504 complete booklets for an order of 500.

    Finished sheets
      Sheet  Needed  Finished  Booklets
      cover     500       504       504  <- scarcest

    To fill the order
      cover: reprint 65 sheets to allow for waste.

    Where the paper went
      Sheet  Pass   Cause                    Pieces  Booklets' worth
      cover  print  setup waste                  75              150
      cover  cut    missing before the pass      20               40
      cover  fold   setup waste                  18               18
      cover  fold   run waste                    12               12
      cover  cut    setup waste                   3                6

    Over the allowance
      Sheet  Pass   Allowed  Wasted  Over  Booklets' worth
      cover  print       46      75    29               58
      cover  cut          5      23    18               36

    Passes of cover
      Pass   Entered  Setup waste  Run waste  Missing  Waiting  Passed on  Cut into
      print      365           75          0        0        0        290
      cut        290            3          0       20        0        267       534
      fold       534           18         12        0        0        504

    Interrupted passes, joined above
      Sheet  Pass   Machine  From              To                Fed  Setup waste
      cover  print  press    2027-01-04 08:00  2027-01-04 08:30  190           40
      cover  print  press    2027-01-04 09:00  2027-01-04 09:30  175           35

    """
  expect_result(ticket, [("shop.csv", log_text(shop))], CommandResult { stdout })
}

test "the report's figure for waste follows the ticket's allowances" with scenarios {
  ticket = ticket_for(1000, [
    sheet("cover", [
      pass("print", allow: `{"setup": 40, "percent": 2}`),
      pass("fold", allow: `{"setup": 20, "percent": 2}`),
    ]),
  ])
  shop = """
    08:00 press setup 0 7/cover/print; 08:20 press run 30; 08:40 press stop 930
    """
  stdout = """
    Job 7: 0 complete booklets for an order of 1,000, 1,000 short.

    Finished sheets
      Sheet  Needed  Finished  Booklets
      cover   1,000         0         0  <- scarcest

    To fill the order
      cover: finish the 900 waiting at fold.
      cover: reprint at least 100 sheets, or 184 to allow for waste.

    Where the paper went
      Sheet  Pass   Cause        Pieces  Booklets' worth
      cover  print  setup waste      30               30

    Passes of cover
      Pass   Entered  Setup waste  Run waste  Missing  Waiting  Passed on  Cut into
      print      930           30          0        0        0        900
      fold       900            0          0        0      900          0

    """
  expect_result(ticket, [("shop.csv", log_text(shop))], CommandResult { exit_code: 1, stdout })
}

test "a pass that has spoiled all its runs leaves no plan" with scenarios {
  ticket = ticket_for(100, [sheet("cover", [pass("print"), pass("fold", allow: `{"setup": 5}`)])])
  shop = """
    08:00 press run 0 7/cover/print; 08:10 press stop 150; 09:00 folder spoil 0 7/cover/fold
    09:05 folder stop 30
    """
  stderr =
    "sheets: there's no plan for cover, since fold has spoiled all its runs, and has no percent\n"
  expect_result(
    ticket,
    [("shop.csv", log_text(shop))],
    CommandResult { exit_code: 2, stderr },
    "--plan",
  )
}

test "a percent in thousandths is refused" with scenarios {
  ticket =
    ticket_for(100, [sheet("cover", [pass("print", allow: `{"setup": 5, "percent": 2.125}`)])])
  stderr = `sheets: ticket.json: "sheets[0].passes[0].allow.percent": `
    + "must be a number from 0 to 99.99, in hundredths\n"
  expect_result(ticket, [], CommandResult { exit_code: 2, stderr }, "--plan")
}

test "a press that counts sides doesn't fill an order that's half done" with scenarios {
  ticket = ticket_for(1000, [sheet("flyer", [pass("print", counts_as: "2")])])
  press = """
    08:00 press run 70001 7/flyer/print; 08:30 press stop 71001
    """
  stdout = """
    Job 7: 500 complete booklets for an order of 1,000, 500 short.

    Finished sheets
      Sheet  Needed  Finished  Booklets
      flyer   1,000       500       500  <- scarcest

    To fill the order
      flyer: reprint at least 500 sheets.

    Passes of flyer
      Pass   Entered  Setup waste  Run waste  Missing  Waiting  Passed on  Cut into
      print      500            0          0        0        0        500

    """
  expect_result(ticket, [("press.csv", log_text(press))], CommandResult { exit_code: 1, stdout })
}

test "every kind of count is divided, on each machine that takes the pass" with scenarios {
  ticket = ticket_for(400, [
    sheet("cover", [
      pass("print", counts_as: "2"),
      pass("slit", cuts_into: 4, counts_as: "4"),
      pass("fold"),
    ]),
  ])
  press = """
    08:00 press setup 5003 7/cover/print; 08:10 press run 5043; 08:20 press spoil 5163
    08:22 press run 5173; 08:40 press stop 5293
    """
  finishing = """
    09:00 slitter setup 901 7/cover/slit; 09:05 slitter run 913; 09:15 slitter stop 1113
    10:00 spare setup 10 7/cover/slit; 10:05 spare run 18; 10:20 spare empty 258
    11:00 folder setup 0 7/cover/fold; 11:05 folder run 12; 11:40 folder stop 440
    """
  stdout = """
    Job 7: 428 complete booklets for an order of 400.

    Finished sheets
      Sheet  Needed  Finished  Booklets
      cover     400       428       428  <- scarcest

    Where the paper went
      Sheet  Pass   Cause                    Pieces  Booklets' worth
      cover  print  setup waste                  20               80
      cover  print  run waste                     5               20
      cover  slit   setup waste                   5               20
      cover  slit   missing before the pass       5               20
      cover  fold   setup waste                  12               12

    Passes of cover
      Pass   Entered  Setup waste  Run waste  Missing  Waiting  Passed on  Cut into
      print      145           20          5        0        0        120
      slit       120            5          0        5        0        110       440
      fold       440           12          0        0        0        428

    Interrupted passes, joined above
      Sheet  Pass  Machine  From              To                Fed  Setup waste
      cover  slit  slitter  2027-01-04 09:00  2027-01-04 09:15   53            3
      cover  slit  spare    2027-01-04 10:00  2027-01-04 10:20   62            2

    """
  expect_result(
    ticket,
    [("press.csv", log_text(press)), ("finishing.csv", log_text(finishing))],
    CommandResult { stdout },
  )
}

test "one counter serves passes that count differently, across a reset" with scenarios {
  ticket = ticket_for(300, [
    sheet("cover", [pass("print")]),
    sheet("text", [pass("print", counts_as: "2"), pass("cut", cuts_into: 3)]),
  ])
  shop = """
    08:00 press setup 100 7/cover/print; 08:05 press run 115; 08:25 press setup 420 7/text/print
    08:30 press run 440; 08:40 press read 560; 08:40 press reset 7; 08:50 press run 97 8/card/print
    09:10 press stop 430; 09:20 cutter run 0 7/text/cut; 09:40 cutter stop 105
    """
  stdout = """
    Job 7: 305 complete booklets for an order of 300.

    Finished sheets
      Sheet  Needed  Finished  Booklets
      cover     300       305       305  <- scarcest
      text      300       315       315

    Where the paper went
      Sheet  Pass   Cause        Pieces  Booklets' worth
      text   print  setup waste      10               30
      cover  print  setup waste      15               15

    Passes of cover
      Pass   Entered  Setup waste  Run waste  Missing  Waiting  Passed on  Cut into
      print      320           15          0        0        0        305

    Passes of text
      Pass   Entered  Setup waste  Run waste  Missing  Waiting  Passed on  Cut into
      print      115           10          0        0        0        105
      cut        105            0          0        0        0        105       315

    """
  expect_result(ticket, [("log.csv", log_text(shop))], CommandResult { stdout })
}

test "doubts keep the counter's numbers" with scenarios {
  ticket = ticket_for(400, [
    sheet("card", [pass("print", counts_as: "2"), pass("slit", cuts_into: 4, counts_as: "4")]),
  ])
  shop = """
    08:00 press run 0 7/card/print; 08:20 press stop 180; 08:30 press read 192
    09:00 slitter run 50 7/card/slit; 09:30 slitter stop 450
    """
  stdout = """
    Job 7: 360 complete booklets for an order of 400, 40 short.
    Check 2 doubts about the logs, listed at the end.

    Finished sheets
      Sheet  Needed  Finished  Booklets
      card      400       360       360  <- scarcest

    To fill the order
      card: reprint at least 10 sheets.

    Passes of card
      Pass   Entered  Setup waste  Run waste  Missing  Waiting  Passed on  Cut into
      print       90            0          0        0        0         90
      slit        90            0          0        0        0         90       360

    Doubts (these pieces are in no total)
      log.csv:4: press counted 12 outside any setup or run.
      log.csv:6: slitter counted 40 more than was waiting at card / slit.

    """
  expect_result(ticket, [("log.csv", log_text(shop))], CommandResult { exit_code: 1, stdout })
}

test "allowances, the advice and the plan stay in pieces" with scenarios {
  unbound = ticket_for(600, [
    sheet("cover", [
      pass("print", counts_as: "2", allow: `{"setup": 10, "percent": 2}`),
      pass("slit", cuts_into: 2, counts_as: "3"),
    ]),
  ])
  ticket = with_binding(`{"setup": 6}`, unbound)
  shop = """
    08:00 press setup 1000 7/cover/print; 08:10 press run 1060; 08:30 press spoil 1440
    08:32 press stop 1460; 09:00 slitter setup 0 7/cover/slit; 09:05 slitter run 15
    09:20 slitter spoil 300; 09:22 slitter stop 315
    """
  stdout = """
    Job 7: 190 complete booklets for an order of 600, 410 short.

    Finished sheets
      Sheet  Needed  Finished  Booklets
      cover     600       190       190  <- scarcest

    To fill the order
      cover: finish the 85 waiting at slit.
      cover: reprint at least 120 sheets, or 152 to allow for waste.

    Where the paper went
      Sheet  Pass   Cause        Pieces  Booklets' worth
      cover  print  setup waste      30               60
      cover  print  run waste        10               20
      cover  slit   setup waste       5               10
      cover  slit   run waste         5               10

    Over the allowance
      Sheet  Pass   Allowed  Wasted  Over  Booklets' worth
      cover  print       14      40    26               52

    Passes of cover
      Pass   Entered  Setup waste  Run waste  Missing  Waiting  Passed on  Cut into
      print      230           30         10        0        0        190
      slit       190            5          5        0       85         95       190

    """
  plan = """
    Job 7: plan 606 sets for an order of 600.

    Paper to print
      Sheet  Needed  Finished  Fresh sheets
      cover     606       190           152

    Plan for cover
      Pass   Waiting  Feed  Setup waste  Run waste  Pass on
      print        0   152           10          3      139
      slit        85   224            5         11      208

    """
  expect_result(ticket, [("log.csv", log_text(shop))], CommandResult { exit_code: 1, stdout })
  expect_result(
    ticket,
    [("log.csv", log_text(shop))],
    CommandResult { exit_code: 1, stdout: plan },
    "--plan",
  )
}

test "a piece can't count as 0, or as a fraction" with scenarios {
  (value, reason) = each(("0", "must be at least 1"), ("1.5", "must be a whole number"))
  ticket = ticket_for(1000, [sheet("flyer", [pass("print", counts_as: value)])])
  press = "08:00 press run 70001 7/flyer/print; 08:30 press stop 71001"
  stderr = `sheets: ticket.json: "sheets[0].passes[0].counts_as": ` + "{reason}\n"
  expect_result(ticket, [("press.csv", log_text(press))], CommandResult { exit_code: 2, stderr })
}

test "halves of two sheets aren't joined across another job" with scenarios {
  ticket = ticket_for(100, [sheet("leaf", [pass("print", counts_as: "2")])])
  press = """
    08:00 press run 0 7/leaf/print; 09:00 press stop 101; 09:10 press run 0 8/card/print
    09:30 press run 101 7/leaf/print; 10:00 press stop 200
    """
  stdout = """
    Job 7: 99 complete booklets for an order of 100, 1 short.
    Check 2 doubts about the logs, listed at the end.

    Finished sheets
      Sheet  Needed  Finished  Booklets
      leaf      100        99        99  <- scarcest

    To fill the order
      leaf: reprint at least 1 sheet.

    Passes of leaf
      Pass   Entered  Setup waste  Run waste  Missing  Waiting  Passed on  Cut into
      print       99            0          0        0        0         99

    Interrupted passes, joined above
      Sheet  Pass   Machine  From              To                Fed  Setup waste
      leaf   print  press    2027-01-04 08:00  2027-01-04 09:00   50            0
      leaf   print  press    2027-01-04 09:30  2027-01-04 10:00   49            0

    Doubts (these pieces are in no total)
      press.csv:3: press counted 1 beyond a whole number of pieces at leaf / print.
      press.csv:6: press counted 1 beyond a whole number of pieces at leaf / print.

    """
  expect_result(ticket, [("press.csv", log_text(press))], CommandResult { exit_code: 1, stdout })
}

test "a log whose times go back is refused" with scenarios {
  ticket = ticket_for(1000, [sheet("leaf", [pass("print")])])
  press = log_text("08:00 press run 0 7/leaf/print; 09:00 press read 500; 08:30 press stop 1000")
  stderr = "sheets: press.csv: line 4: this is earlier than the row before it for press\n"
  logs = [("press.csv", press)]
  expect_result(ticket, logs, CommandResult { exit_code: 2, stderr })
}

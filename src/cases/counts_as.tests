// The owner's cases on counters that move more than one for a piece.
import server/scenarios { CommandResult }
import ../helpers { log_text, pass, sheet, ticket_for, with_binding }
import ./command { expect_result }

test "a press that counts sides doesn't fill an order that's half done" with scenarios {
  ticket = ticket_for(1000, [sheet("flyer", [pass("print", counts_as: "2")])])
  press = """
    08:00 press run 70001 7/flyer/print; 08:30 press stop 71001
    """
  stdout = """
    Job 7: 500 complete booklets for an order of 1,000, 500 short.

    Finished sheets
      Sheet  Needed  Finished  Booklets
      flyer   1,000       500       500  <- scarcest

    To fill the order
      flyer: reprint at least 500 sheets.

    Passes of flyer
      Pass   Entered  Setup waste  Run waste  Missing  Waiting  Passed on  Cut into
      print      500            0          0        0        0        500

    """
  expect_result(ticket, [("press.csv", log_text(press))], CommandResult { exit_code: 1, stdout })
}

test "every kind of count is divided, on each machine that takes the pass" with scenarios {
  ticket = ticket_for(400, [
    sheet("cover", [
      pass("print", counts_as: "2"),
      pass("slit", cuts_into: 4, counts_as: "4"),
      pass("fold"),
    ]),
  ])
  press = """
    08:00 press setup 5003 7/cover/print; 08:10 press run 5043; 08:20 press spoil 5163
    08:22 press run 5173; 08:40 press stop 5293
    """
  finishing = """
    09:00 slitter setup 901 7/cover/slit; 09:05 slitter run 913; 09:15 slitter stop 1113
    10:00 spare setup 10 7/cover/slit; 10:05 spare run 18; 10:20 spare empty 258
    11:00 folder setup 0 7/cover/fold; 11:05 folder run 12; 11:40 folder stop 440
    """
  stdout = """
    Job 7: 428 complete booklets for an order of 400.

    Finished sheets
      Sheet  Needed  Finished  Booklets
      cover     400       428       428  <- scarcest

    Where the paper went
      Sheet  Pass   Cause                    Pieces  Booklets' worth
      cover  print  setup waste                  20               80
      cover  print  run waste                     5               20
      cover  slit   setup waste                   5               20
      cover  slit   missing before the pass       5               20
      cover  fold   setup waste                  12               12

    Passes of cover
      Pass   Entered  Setup waste  Run waste  Missing  Waiting  Passed on  Cut into
      print      145           20          5        0        0        120
      slit       120            5          0        5        0        110       440
      fold       440           12          0        0        0        428

    Interrupted passes, joined above
      Sheet  Pass  Machine  From              To                Fed  Setup waste
      cover  slit  slitter  2027-01-04 09:00  2027-01-04 09:15   53            3
      cover  slit  spare    2027-01-04 10:00  2027-01-04 10:20   62            2

    """
  expect_result(
    ticket,
    [("press.csv", log_text(press)), ("finishing.csv", log_text(finishing))],
    CommandResult { stdout },
  )
}

test "one counter serves passes that count differently, across a reset" with scenarios {
  ticket = ticket_for(300, [
    sheet("cover", [pass("print")]),
    sheet("text", [pass("print", counts_as: "2"), pass("cut", cuts_into: 3)]),
  ])
  shop = """
    08:00 press setup 100 7/cover/print; 08:05 press run 115; 08:25 press setup 420 7/text/print
    08:30 press run 440; 08:40 press read 560; 08:40 press reset 7; 08:50 press run 97 8/card/print
    09:10 press stop 430; 09:20 cutter run 0 7/text/cut; 09:40 cutter stop 105
    """
  stdout = """
    Job 7: 305 complete booklets for an order of 300.

    Finished sheets
      Sheet  Needed  Finished  Booklets
      cover     300       305       305  <- scarcest
      text      300       315       315

    Where the paper went
      Sheet  Pass   Cause        Pieces  Booklets' worth
      text   print  setup waste      10               30
      cover  print  setup waste      15               15

    Passes of cover
      Pass   Entered  Setup waste  Run waste  Missing  Waiting  Passed on  Cut into
      print      320           15          0        0        0        305

    Passes of text
      Pass   Entered  Setup waste  Run waste  Missing  Waiting  Passed on  Cut into
      print      115           10          0        0        0        105
      cut        105            0          0        0        0        105       315

    """
  expect_result(ticket, [("log.csv", log_text(shop))], CommandResult { stdout })
}

test "the report's doubts keep the counter's numbers, whatever a piece counts as" with scenarios {
  ticket = ticket_for(400, [
    sheet("card", [pass("print", counts_as: "2"), pass("slit", cuts_into: 4, counts_as: "4")]),
  ])
  shop = """
    08:00 press run 0 7/card/print; 08:20 press stop 180; 08:30 press read 192
    09:00 slitter run 50 7/card/slit; 09:30 slitter stop 450
    """
  stdout = """
    Job 7: 360 complete booklets for an order of 400, 40 short.
    Check 2 doubts about the logs, listed at the end.

    Finished sheets
      Sheet  Needed  Finished  Booklets
      card      400       360       360  <- scarcest

    To fill the order
      card: reprint at least 10 sheets.

    Passes of card
      Pass   Entered  Setup waste  Run waste  Missing  Waiting  Passed on  Cut into
      print       90            0          0        0        0         90
      slit        90            0          0        0        0         90       360

    Doubts (these pieces are in no total)
      log.csv:4: press counted 12 outside any setup or run.
      log.csv:6: slitter counted 40 more than was waiting at card / slit.

    """
  expect_result(ticket, [("log.csv", log_text(shop))], CommandResult { exit_code: 1, stdout })
}

test "allowances, the advice and the plan stay in pieces, whatever a piece counts as"
    with scenarios {
  unbound = ticket_for(600, [
    sheet("cover", [
      pass("print", counts_as: "2", allow: `{"setup": 10, "percent": 2}`),
      pass("slit", cuts_into: 2, counts_as: "3"),
    ]),
  ])
  ticket = with_binding(`{"setup": 6}`, unbound)
  shop = """
    08:00 press setup 1000 7/cover/print; 08:10 press run 1060; 08:30 press spoil 1440
    08:32 press stop 1460; 09:00 slitter setup 0 7/cover/slit; 09:05 slitter run 15
    09:20 slitter spoil 300; 09:22 slitter stop 315
    """
  stdout = """
    Job 7: 190 complete booklets for an order of 600, 410 short.

    Finished sheets
      Sheet  Needed  Finished  Booklets
      cover     600       190       190  <- scarcest

    To fill the order
      cover: finish the 85 waiting at slit.
      cover: reprint at least 120 sheets, or 152 to allow for waste.

    Where the paper went
      Sheet  Pass   Cause        Pieces  Booklets' worth
      cover  print  setup waste      30               60
      cover  print  run waste        10               20
      cover  slit   setup waste       5               10
      cover  slit   run waste         5               10

    Over the allowance
      Sheet  Pass   Allowed  Wasted  Over  Booklets' worth
      cover  print       14      40    26               52

    Passes of cover
      Pass   Entered  Setup waste  Run waste  Missing  Waiting  Passed on  Cut into
      print      230           30         10        0        0        190
      slit       190            5          5        0       85         95       190

    """
  plan = """
    Job 7: plan 606 sets for an order of 600.

    Paper to print
      Sheet  Needed  Finished  Fresh sheets
      cover     606       190           152

    Plan for cover
      Pass   Waiting  Feed  Setup waste  Run waste  Pass on
      print        0   152           10          3      139
      slit        85   224            5         11      208

    """
  expect_result(ticket, [("log.csv", log_text(shop))], CommandResult { exit_code: 1, stdout })
  expect_result(
    ticket,
    [("log.csv", log_text(shop))],
    CommandResult { exit_code: 1, stdout: plan },
    "--plan",
  )
}

test "halves of two sheets aren't joined across another job" with scenarios {
  ticket = ticket_for(100, [sheet("leaf", [pass("print", counts_as: "2")])])
  press = """
    08:00 press run 0 7/leaf/print; 09:00 press stop 101; 09:10 press run 0 8/card/print
    09:30 press run 101 7/leaf/print; 10:00 press stop 200
    """
  stdout = """
    Job 7: 99 complete booklets for an order of 100, 1 short.
    Check 2 doubts about the logs, listed at the end.

    Finished sheets
      Sheet  Needed  Finished  Booklets
      leaf      100        99        99  <- scarcest

    To fill the order
      leaf: reprint at least 1 sheet.

    Passes of leaf
      Pass   Entered  Setup waste  Run waste  Missing  Waiting  Passed on  Cut into
      print       99            0          0        0        0         99

    Interrupted passes, joined above
      Sheet  Pass   Machine  From              To                Fed  Setup waste
      leaf   print  press    2027-01-04 08:00  2027-01-04 09:00   50            0
      leaf   print  press    2027-01-04 09:30  2027-01-04 10:00   49            0

    Doubts (these pieces are in no total)
      press.csv:3: press counted 1 beyond a whole number of pieces at leaf / print.
      press.csv:6: press counted 1 beyond a whole number of pieces at leaf / print.

    """
  expect_result(ticket, [("press.csv", log_text(press))], CommandResult { exit_code: 1, stdout })
}

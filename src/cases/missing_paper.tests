// The owner's cases on paper that runs out or turns up.
import server/scenarios { CommandResult }
import ../helpers { log_text, pass, sheet, ticket_for }
import ./command { expect_result }

// The press stops printing backs at 10:00, and later reprints 100 fronts.
pub const unbacked_reprint = """
  08:00 press run 0 7/leaf/front; 09:00 press run 1000 7/leaf/back; 10:00 press stop 2000
  13:00 press run 2000 7/leaf/front; 13:10 press stop 2100
  """

test "a reprint that skipped a pass isn't taken for the next pass's missing paper" with scenarios {
  ticket = ticket_for(1000, [sheet("cover", [pass("front"), pass("back"), pass("fold")])])
  shop = """
    08:00 press run 0 7/cover/front; 09:00 press run 1000 7/cover/back; 10:00 press stop 2000
    11:00 folder run 0 7/cover/fold; 12:00 folder empty 900; 13:00 press run 2000 7/cover/front
    13:10 press stop 2100; 14:00 folder run 900 7/cover/fold; 14:10 folder stop 1000
    """
  stdout = """
    Job 7: 900 complete booklets for an order of 1,000, 100 short.
    Check 1 doubt about the logs, listed at the end.

    Finished sheets
      Sheet  Needed  Finished  Booklets
      cover   1,000       900       900  <- scarcest

    To fill the order
      cover: finish the 100 waiting at back.
      cover: no reprint yet, with 0 finished pieces to spare.

    Where the paper went
      Sheet  Pass  Cause                    Pieces  Booklets' worth
      cover  fold  missing before the pass     100              100

    Passes of cover
      Pass   Entered  Setup waste  Run waste  Missing  Waiting  Passed on  Cut into
      front    1,100            0          0        0        0      1,100
      back     1,100            0          0        0      100      1,000
      fold     1,000            0          0      100        0        900

    Interrupted passes, joined above
      Sheet  Pass   Machine  From              To                  Fed  Setup waste
      cover  front  press    2027-01-04 08:00  2027-01-04 09:00  1,000            0
      cover  front  press    2027-01-04 13:00  2027-01-04 13:10    100            0
      cover  fold   folder   2027-01-04 11:00  2027-01-04 12:00    900            0
      cover  fold   folder   2027-01-04 14:00  2027-01-04 14:10      0            0

    Doubts (these pieces are in no total)
      shop.csv:10: folder counted 100 more than was waiting at cover / fold.

    """
  expect_result(ticket, [("shop.csv", log_text(shop))], CommandResult { exit_code: 1, stdout })
}

test "an `empty` that's noted in another log than the stop isn't dropped" with scenarios {
  ticket = ticket_for(1000, [sheet("leaf", [pass("front"), pass("back"), pass("fold")])])
  folder = log_text("""
    11:00 folder run 0 7/leaf/fold; 11:58 folder read 900; 12:00 folder stop 900
    14:00 folder run 900 7/leaf/fold; 14:10 folder stop 1000
    """)
  hand = log_text("12:00 folder empty 900 7/leaf/fold")
  stdout = """
    Job 7: 900 complete booklets for an order of 1,000, 100 short.
    Check 3 doubts about the logs, listed at the end.

    Finished sheets
      Sheet  Needed  Finished  Booklets
      leaf    1,000       900       900  <- scarcest

    To fill the order
      leaf: finish the 100 waiting at back.
      leaf: no reprint yet, with 0 finished pieces to spare.

    Where the paper went
      Sheet  Pass  Cause                    Pieces  Booklets' worth
      leaf   fold  missing before the pass     100              100

    Passes of leaf
      Pass   Entered  Setup waste  Run waste  Missing  Waiting  Passed on  Cut into
      front    1,100            0          0        0        0      1,100
      back     1,100            0          0        0      100      1,000
      fold     1,000            0          0      100        0        900

    Interrupted passes, joined above
      Sheet  Pass   Machine  From              To                  Fed  Setup waste
      leaf   front  press    2027-01-04 08:00  2027-01-04 09:00  1,000            0
      leaf   front  press    2027-01-04 13:00  2027-01-04 13:10    100            0
      leaf   fold   folder   2027-01-04 11:00  2027-01-04 11:58    900            0
      leaf   fold   folder   2027-01-04 14:00  2027-01-04 14:10      0            0

    Doubts (these pieces are in no total)
      folder.csv:4: folder counted 0 up to this row, whose order among others of that time is unknown.
      folder.csv:6: folder counted 100 more than was waiting at leaf / fold.
      hand.csv:2: folder counted 0 up to this row, whose order among others of that time is unknown.

    """
  logs = [("press.csv", log_text(unbacked_reprint)), ("folder.csv", folder), ("hand.csv", hand)]
  expect_result(ticket, logs, CommandResult { exit_code: 1, stdout })
}

test "an `empty` leaves paper for another machine that's still on the pass" with scenarios {
  ticket = ticket_for(1000, [sheet("leaf", [pass("print"), pass("fold")])])
  shop = log_text("""
    08:00 press run 0 7/leaf/print; 08:10 folder run 0 7/leaf/fold; 08:30 folder read 200
    09:00 press stop 1050; 09:05 spare run 70 7/leaf/fold; 10:00 folder empty 600
    10:05 spare stop 490
    """)
  stdout = """
    Job 7: 1,020 complete booklets for an order of 1,000.

    Finished sheets
      Sheet  Needed  Finished  Booklets
      leaf    1,000     1,020     1,020  <- scarcest

    Where the paper went
      Sheet  Pass  Cause                    Pieces  Booklets' worth
      leaf   fold  missing before the pass      30               30

    Passes of leaf
      Pass   Entered  Setup waste  Run waste  Missing  Waiting  Passed on  Cut into
      print    1,050            0          0        0        0      1,050
      fold     1,050            0          0       30        0      1,020

    Interrupted passes, joined above
      Sheet  Pass  Machine  From              To                Fed  Setup waste
      leaf   fold  folder   2027-01-04 08:10  2027-01-04 10:00  600            0
      leaf   fold  spare    2027-01-04 09:05  2027-01-04 10:05  420            0

    """
  logs = [("shop.csv", shop)]
  expect_result(ticket, logs, CommandResult { stdout })
}

test "paper turns up during other work, and only some of it" with scenarios {
  ticket = ticket_for(950, [
    sheet("cover", [pass("print"), pass("fold")]),
    sheet("text", [pass("print"), pass("fold")]),
  ])
  shop = """
    08:00 press run 0 7/cover/print; 09:00 press run 1000 7/text/print; 10:00 press stop 2000
    11:00 folder run 0 7/cover/fold; 12:00 folder empty 900; 12:10 folder run 900 7/text/fold
    12:30 folder found 1200 7/cover/fold; 13:10 folder stop 1900
    14:00 folder run 1900 7/cover/fold; 14:10 folder empty 1960
    """
  stdout = """
    Job 7: 960 complete booklets for an order of 950.

    Finished sheets
      Sheet  Needed  Finished  Booklets
      cover     950       960       960  <- scarcest
      text      950     1,000     1,000

    Where the paper went
      Sheet  Pass  Cause                    Pieces  Booklets' worth
      cover  fold  missing before the pass      40               40

    Passes of cover
      Pass   Entered  Setup waste  Run waste  Missing  Waiting  Passed on  Cut into
      print    1,000            0          0        0        0      1,000
      fold     1,000            0          0       40        0        960

    Passes of text
      Pass   Entered  Setup waste  Run waste  Missing  Waiting  Passed on  Cut into
      print    1,000            0          0        0        0      1,000
      fold     1,000            0          0        0        0      1,000

    Interrupted passes, joined above
      Sheet  Pass  Machine  From              To                Fed  Setup waste
      cover  fold  folder   2027-01-04 11:00  2027-01-04 12:00  900            0
      cover  fold  folder   2027-01-04 14:00  2027-01-04 14:10   60            0

    """
  expect_result(ticket, [("shop.csv", log_text(shop))], CommandResult { stdout })
}

test "paper that's found at the time of a count doesn't supply it" with scenarios {
  ticket = ticket_for(1000, [sheet("cover", [pass("cut", cuts_into: 2), pass("fold")])])
  shop = """
    08:00 cutter run 0 7/cover/cut; 09:00 cutter stop 500; 11:00 folder run 0 7/cover/fold
    12:00 folder empty 900; 13:00 cutter run 500; 13:10 cutter stop 520; 14:00 folder run 900
    14:10 folder found 970; 14:10 folder stop 970
    """
  stdout = """
    Job 7: 940 complete booklets for an order of 1,000, 60 short.
    Check 1 doubt about the logs, listed at the end.

    Finished sheets
      Sheet  Needed  Finished  Booklets
      cover   1,000       940       940  <- scarcest

    To fill the order
      cover: finish the 100 waiting at fold.
      cover: no reprint yet, with 40 finished pieces to spare.

    Passes of cover
      Pass  Entered  Setup waste  Run waste  Missing  Waiting  Passed on  Cut into
      cut       520            0          0        0        0        520     1,040
      fold    1,040            0          0        0      100        940

    Interrupted passes, joined above
      Sheet  Pass  Machine  From              To                Fed  Setup waste
      cover  cut   cutter   2027-01-04 08:00  2027-01-04 09:00  500            0
      cover  cut   cutter   2027-01-04 13:00  2027-01-04 13:10   20            0
      cover  fold  folder   2027-01-04 11:00  2027-01-04 12:00  900            0
      cover  fold  folder   2027-01-04 14:00  2027-01-04 14:10   40            0

    Doubts (these pieces are in no total)
      shop.csv:9: folder counted 30 more than was waiting at cover / fold.

    """
  expect_result(ticket, [("shop.csv", log_text(shop))], CommandResult { exit_code: 1, stdout })
}

// The owner's cases on counters that are cleared or misread.
import server/scenarios { CommandResult }
import ../helpers { log_text, pass, sheet, ticket_for }
import ./command { expect_result }

test "a counter that's cleared at a change of job loses no run" with scenarios {
  ticket = ticket_for(1000, [sheet("cover", [pass("print")])])
  press = """
    08:00 press run 0 6/card/print; 09:00 press read 900; 09:00 press setup 0 7/cover/print
    09:10 press run 40; 10:30 press stop 1100
    """
  stdout = """
    Job 7: 1,060 complete booklets for an order of 1,000.

    Finished sheets
      Sheet  Needed  Finished  Booklets
      cover   1,000     1,060     1,060  <- scarcest

    Where the paper went
      Sheet  Pass   Cause        Pieces  Booklets' worth
      cover  print  setup waste      40               40

    Passes of cover
      Pass   Entered  Setup waste  Run waste  Missing  Waiting  Passed on  Cut into
      print    1,100           40          0        0        0      1,060

    """
  expect_result(ticket, [("press.csv", log_text(press))], CommandResult { stdout })
}

test "a counter that's cleared long after its last reading is doubted as a reset is"
    with scenarios {
  ticket = ticket_for(1000, [sheet("cover", [pass("front"), pass("back")])])
  press = """
    08:00 press setup 0 7/cover/front; 08:10 press run 30; 09:00 press read 1080
    09:05 press setup 0 7/cover/back; 09:15 press run 40; 10:15 press stop 1050
    """
  stdout = """
    Job 7: 1,010 complete booklets for an order of 1,000.
    Check 1 doubt about the logs, listed at the end.

    Finished sheets
      Sheet  Needed  Finished  Booklets
      cover   1,000     1,010     1,010  <- scarcest

    Where the paper went
      Sheet  Pass   Cause        Pieces  Booklets' worth
      cover  back   setup waste      40               40
      cover  front  setup waste      30               30

    Passes of cover
      Pass   Entered  Setup waste  Run waste  Missing  Waiting  Passed on  Cut into
      front    1,080           30          0        0        0      1,050
      back     1,050           40          0        0        0      1,010

    Doubts (these pieces are in no total)
      press.csv:5: press was reset while working, so what it fed since its last reading is unknown.

    """
  expect_result(ticket, [("press.csv", log_text(press))], CommandResult { stdout })
}

test "a reading that's too low and one that's too high add nothing to a run" with scenarios {
  ticket = ticket_for(1000, [sheet("leaf", [pass("print")])])
  press = log_text("""
    08:00 press run 50900 7/leaf/print; 08:10 press read 51000; 08:20 press read 5120
    08:30 press read 51500; 08:40 press read 51600; 08:50 press read 517000
    09:00 press read 51800; 09:10 press stop 51900
    """)
  stdout = """
    Job 7: 300 complete booklets for an order of 1,000, 700 short.
    Check 4 doubts about the logs, listed at the end.

    Finished sheets
      Sheet  Needed  Finished  Booklets
      leaf    1,000       300       300  <- scarcest

    To fill the order
      leaf: reprint at least 700 sheets.

    Passes of leaf
      Pass   Entered  Setup waste  Run waste  Missing  Waiting  Passed on  Cut into
      print      300            0          0        0        0        300

    Doubts (these pieces are in no total)
      press.csv:4: press had its counter go back, so what it fed since its last reading is unknown.
      press.csv:5: press counted 46,380 in getting back to a number that it fell from.
      press.csv:7: press counted 465,400 up to this row, but then went back.
      press.csv:8: press had its counter go back, so what it fed since its last reading is unknown.

    """
  logs = [("press.csv", press)]
  expect_result(ticket, logs, CommandResult { exit_code: 1, stdout })
}

test "a misspelled pass, an unannounced change and the run after its 0 are each doubted"
    with scenarios {
  ticket = ticket_for(1000, [sheet("leaf", [pass("print")])])
  press = log_text("""
    06:00 press run 0 7/leaf/Print; 07:00 press run 50 6/card/print
    08:00 press read 900 7/leaf/print; 08:10 press run 0 7/leaf/print; 09:00 press stop 1000
    """)
  stdout = """
    Job 7: 0 complete booklets for an order of 1,000, 1,000 short.
    Check 3 doubts about the logs, listed at the end.

    Finished sheets
      Sheet  Needed  Finished  Booklets
      leaf    1,000         0         0  <- scarcest

    To fill the order
      leaf: print at least 1,000 sheets.

    Passes of leaf
      Pass   Entered  Setup waste  Run waste  Missing  Waiting  Passed on  Cut into
      print        0            0          0        0        0          0

    Doubts (these pieces are in no total)
      press.csv:3: press counted 50 for leaf / Print, which isn't on the ticket.
      press.csv:4: press counted 850, but began on one pass and ended on another.
      press.csv:6: press counted 1,000 in getting back to a number that it fell from.

    """
  logs = [("press.csv", press)]
  expect_result(ticket, logs, CommandResult { exit_code: 1, stdout })
}

// The owner's cases on minutes in which only some rows have seconds.
import server/scenarios { CommandResult }
import ../helpers { log_text, pass, sheet, ticket_for }
import ./command { expect_result }
import ./missing_paper { unbacked_reprint }

test "a row with no seconds may follow one of its minute that has them" with scenarios {
  ticket = ticket_for(1000, [sheet("leaf", [pass("print")])])
  press = log_text("""
    08:00 press run 0 7/leaf/print; 09:00:20 press read 995; 09:00 press stop 1000
    """)
  stdout = """
    Job 7: 1,000 complete booklets for an order of 1,000.

    Finished sheets
      Sheet  Needed  Finished  Booklets
      leaf    1,000     1,000     1,000  <- scarcest

    Passes of leaf
      Pass   Entered  Setup waste  Run waste  Missing  Waiting  Passed on  Cut into
      print    1,000            0          0        0        0      1,000

    """
  logs = [("press.csv", press)]
  expect_result(ticket, logs, CommandResult { stdout })
}

test "seconds on the press don't hide the paper that an in-line folder lost" with scenarios {
  ticket = ticket_for(1000, [sheet("leaf", [pass("front"), pass("back"), pass("fold")])])
  press = log_text(unbacked_reprint.replace("10:00", "10:00:10"))
  folder = log_text("""
    09:05 folder run 0 7/leaf/fold; 10:00 folder empty 900; 14:00 folder run 900
    14:10 folder stop 1000
    """)
  stdout = """
    Job 7: 900 complete booklets for an order of 1,000, 100 short.
    Check 1 doubt about the logs, listed at the end.

    Finished sheets
      Sheet  Needed  Finished  Booklets
      leaf    1,000       900       900  <- scarcest

    To fill the order
      leaf: finish the 100 waiting at back.
      leaf: no reprint yet, with 0 finished pieces to spare.

    Where the paper went
      Sheet  Pass  Cause                    Pieces  Booklets' worth
      leaf   fold  missing before the pass     100              100

    Passes of leaf
      Pass   Entered  Setup waste  Run waste  Missing  Waiting  Passed on  Cut into
      front    1,100            0          0        0        0      1,100
      back     1,100            0          0        0      100      1,000
      fold     1,000            0          0      100        0        900

    Interrupted passes, joined above
      Sheet  Pass   Machine  From              To                  Fed  Setup waste
      leaf   front  press    2027-01-04 08:00  2027-01-04 09:00  1,000            0
      leaf   front  press    2027-01-04 13:00  2027-01-04 13:10    100            0
      leaf   fold   folder   2027-01-04 09:05  2027-01-04 10:00    900            0
      leaf   fold   folder   2027-01-04 14:00  2027-01-04 14:10      0            0

    Doubts (these pieces are in no total)
      folder.csv:5: folder counted 100 more than was waiting at leaf / fold.

    """
  logs = [("press.csv", press), ("folder.csv", folder)]
  expect_result(ticket, logs, CommandResult { exit_code: 1, stdout })
}

test "seconds on the press don't keep its last sheets from the folder" with scenarios {
  ticket = ticket_for(1000, [sheet("leaf", [pass("print"), pass("fold")])])
  press =
    log_text("08:00 press run 0 7/leaf/print; 09:00:10 press read 995; 09:00:30 press stop 1000")
  folder = log_text("08:05 folder run 0 7/leaf/fold; 09:00 folder stop 1000")
  stdout = """
    Job 7: 1,000 complete booklets for an order of 1,000.

    Finished sheets
      Sheet  Needed  Finished  Booklets
      leaf    1,000     1,000     1,000  <- scarcest

    Passes of leaf
      Pass   Entered  Setup waste  Run waste  Missing  Waiting  Passed on  Cut into
      print    1,000            0          0        0        0      1,000
      fold     1,000            0          0        0        0      1,000

    """
  logs = [("press.csv", press), ("folder.csv", folder)]
  expect_result(ticket, logs, CommandResult { stdout })
}

test "seconds on the folder don't void a `found` in the minute of its `empty`" with scenarios {
  ticket = ticket_for(1000, [sheet("leaf", [pass("print"), pass("fold")])])
  press = log_text(
    "08:00 press run 0 7/leaf/print; 08:30 press stop 1000; 09:00 press found 1000 7/leaf/fold"
  )
  folder = log_text("""
    08:35:05 folder run 0 7/leaf/fold; 09:00:20 folder empty 900; 09:10:15 folder run 900
    09:20:40 folder stop 1000
    """)
  stdout = """
    Job 7: plan 1,000 sets for an order of 1,000.

    Paper to print
      Sheet  Needed  Finished  Fresh sheets
      leaf    1,000     1,000             0

    """
  logs = [("press.csv", press), ("folder.csv", folder)]
  expect_result(ticket, logs, CommandResult { stdout }, "--plan")
}

test "a machine's own order wins over dropping its seconds" with scenarios {
  ticket = ticket_for(1000, [sheet("leaf", [pass("print"), pass("fold")])])
  press = log_text("08:00 press run 0 7/leaf/print; 09:00 press stop 1000")
  folder = log_text("""
    08:05 folder run 0 7/leaf/fold; 09:00:10 folder found 890; 09:00:40 folder empty 900
    """)
  stdout = """
    Job 7: 900 complete booklets for an order of 1,000, 100 short.

    Finished sheets
      Sheet  Needed  Finished  Booklets
      leaf    1,000       900       900  <- scarcest

    To fill the order
      leaf: reprint at least 100 sheets.

    Where the paper went
      Sheet  Pass  Cause                    Pieces  Booklets' worth
      leaf   fold  missing before the pass     100              100

    Passes of leaf
      Pass   Entered  Setup waste  Run waste  Missing  Waiting  Passed on  Cut into
      print    1,000            0          0        0        0      1,000
      fold     1,000            0          0      100        0        900

    """
  logs = [("press.csv", press), ("folder.csv", folder)]
  expect_result(ticket, logs, CommandResult { exit_code: 1, stdout })
}

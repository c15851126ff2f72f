// The owner's cases on putting several logs together.
import server/scenarios { CommandResult }
import ../helpers { log_text, pass, sheet, ticket_for }
import ./command { expect_result }

test "a job that interrupts another loses no run, with a log for each" with scenarios {
  ticket = ticket_for(1000, [sheet("cover", [pass("print")])])
  job6 = """
    08:00 press setup 0 6/card/print; 08:10 press run 30; 09:00 press stop 900
    10:30 press setup 2000 6/card/print; 10:40 press run 2040; 11:30 press stop 3000
    """
  job7 = """
    09:00 press setup 900 7/cover/print; 09:10 press run 940; 10:30 press stop 2000
    """
  stdout = """
    Job 7: 1,060 complete booklets for an order of 1,000.

    Finished sheets
      Sheet  Needed  Finished  Booklets
      cover   1,000     1,060     1,060  <- scarcest

    Where the paper went
      Sheet  Pass   Cause        Pieces  Booklets' worth
      cover  print  setup waste      40               40

    Passes of cover
      Pass   Entered  Setup waste  Run waste  Missing  Waiting  Passed on  Cut into
      print    1,100           40          0        0        0      1,060

    """
  expect_result(
    ticket,
    [("job6.csv", log_text(job6)), ("job7.csv", log_text(job7))],
    CommandResult { stdout },
  )
}

test "an interrupted job loses no run, with the counter cleared at each change" with scenarios {
  ticket = ticket_for(1000, [sheet("cover", [pass("print")])])
  job6 = """
    09:00 press setup 0 6/card/print; 09:10 press run 20; 09:40 press stop 420
    """
  job7 = """
    08:00 press setup 0 7/cover/print; 08:10 press run 30; 09:00 press stop 630
    09:40 press setup 0 7/cover/print; 09:50 press run 25; 10:30 press stop 445
    """
  stdout = """
    Job 7: 1,020 complete booklets for an order of 1,000.

    Finished sheets
      Sheet  Needed  Finished  Booklets
      cover   1,000     1,020     1,020  <- scarcest

    Where the paper went
      Sheet  Pass   Cause        Pieces  Booklets' worth
      cover  print  setup waste      55               55

    Passes of cover
      Pass   Entered  Setup waste  Run waste  Missing  Waiting  Passed on  Cut into
      print    1,075           55          0        0        0      1,020

    Interrupted passes, joined above
      Sheet  Pass   Machine  From              To                Fed  Setup waste
      cover  print  press    2027-01-04 08:00  2027-01-04 09:00  630           30
      cover  print  press    2027-01-04 09:40  2027-01-04 10:30  445           25

    """
  expect_result(
    ticket,
    [("job6.csv", log_text(job6)), ("job7.csv", log_text(job7))],
    CommandResult { stdout },
  )
}

test "a log of one start doesn't take the old counter's stop for its run" with scenarios {
  ticket = ticket_for(1000, [sheet("leaf", [pass("print")])])
  a = log_text("08:00 press stop 5000; 09:00 press run 0 6/card/print")
  b = log_text("08:00 press run 0 7/leaf/print")
  stdout = """
    Job 7: 0 complete booklets for an order of 1,000, 1,000 short.
    The logs count nothing for this job.

    Finished sheets
      Sheet  Needed  Finished  Booklets
      leaf    1,000         0         0  <- scarcest

    To fill the order
      leaf: print at least 1,000 sheets.

    Passes of leaf
      Pass   Entered  Setup waste  Run waste  Missing  Waiting  Passed on  Cut into
      print        0            0          0        0        0          0

    """
  expect_result(ticket, [("a.csv", a), ("b.csv", b)], CommandResult { exit_code: 1, stdout })
}

test "a log of one reading doesn't take back the run that ends in its minute" with scenarios {
  ticket = ticket_for(1000, [sheet("leaf", [pass("print")])])
  a = log_text("08:00 press run 0 7/leaf/print; 09:00 press stop 1000")
  b = log_text("09:00 press read 990")
  stdout = """
    Job 7: 1,000 complete booklets for an order of 1,000.

    Finished sheets
      Sheet  Needed  Finished  Booklets
      leaf    1,000     1,000     1,000  <- scarcest

    Passes of leaf
      Pass   Entered  Setup waste  Run waste  Missing  Waiting  Passed on  Cut into
      print    1,000            0          0        0        0      1,000

    """
  expect_result(ticket, [("a.csv", a), ("b.csv", b)], CommandResult { stdout })
}

test "a cleared counter's reading in a log of its own doesn't take back the run before it"
    with scenarios {
  ticket = ticket_for(1000, [sheet("leaf", [pass("print")])])
  a = log_text("08:00 press run 100 7/leaf/print; 09:00 press stop 1100")
  b = log_text("09:00 press read 0")
  stdout = """
    Job 7: 1,000 complete booklets for an order of 1,000.

    Finished sheets
      Sheet  Needed  Finished  Booklets
      leaf    1,000     1,000     1,000  <- scarcest

    Passes of leaf
      Pass   Entered  Setup waste  Run waste  Missing  Waiting  Passed on  Cut into
      print    1,000            0          0        0        0      1,000

    """
  logs = [("a.csv", a), ("b.csv", b)]
  expect_result(ticket, logs, CommandResult { stdout })
}

test "a lone reading in the minute of another log's reset is doubted" with scenarios {
  ticket = ticket_for(1000, [sheet("leaf", [pass("print")])])
  a = log_text("08:00 press run 100 7/leaf/print; 08:50 press read 500")
  b = log_text("09:00 press read 600")
  c = log_text("09:00 press reset 0; 09:20 press read 200; 10:00 press stop 700")
  stdout = """
    Job 7: 900 complete booklets for an order of 1,000, 100 short.
    Check 3 doubts about the logs, listed at the end.

    Finished sheets
      Sheet  Needed  Finished  Booklets
      leaf    1,000       900       900  <- scarcest

    To fill the order
      leaf: reprint at least 100 sheets.

    Passes of leaf
      Pass   Entered  Setup waste  Run waste  Missing  Waiting  Passed on  Cut into
      print      900            0          0        0        0        900

    Doubts (these pieces are in no total)
      b.csv:2: press counted 100 up to this row, whose order among others of that time is unknown.
      c.csv:2: press counted 0 up to this row, whose order among others of that time is unknown.
      c.csv:3: press counted 200 after rows whose order is unknown.

    """
  logs = [("a.csv", a), ("b.csv", b), ("c.csv", c)]
  expect_result(ticket, logs, CommandResult { exit_code: 1, stdout })
}

test "only the counts around rows of unknown order are doubted, whatever the logs are called"
    with scenarios {
  ticket = ticket_for(1000, [sheet("leaf", [pass("print")])])
  other = log_text(
    "09:00 press run 100 6/card/print; 10:00 press stop 600; 13:00 press run 1100 6/card/print"
  )
  ours = log_text("""
    08:00 press run 0 7/leaf/print; 09:00 press stop 100; 10:00 press setup 0 7/leaf/print
    10:00 press run 5; 10:30 press run 100 7/leaf/print; 12:00 press stop 1100
    """)
  stdout = """
    Job 7: 1,100 complete booklets for an order of 1,000.
    Check 3 doubts about the logs, listed at the end.

    Finished sheets
      Sheet  Needed  Finished  Booklets
      leaf    1,000     1,100     1,100  <- scarcest

    Passes of leaf
      Pass   Entered  Setup waste  Run waste  Missing  Waiting  Passed on  Cut into
      print    1,100            0          0        0        0      1,100

    Interrupted passes, joined above
      Sheet  Pass   Machine  From              To                  Fed  Setup waste
      leaf   print  press    2027-01-04 08:00  2027-01-04 09:00    100            0
      leaf   print  press    2027-01-04 10:30  2027-01-04 12:00  1,000            0

    Doubts (these pieces are in no total)
      job7.csv:4: press counted 0 up to this row, whose order among others of that time is unknown.
      job7.csv:5: press counted 5 up to this row, whose order among others of that time is unknown.
      job7.csv:6: press counted 95 after rows whose order is unknown.

    """
  logs = [(each("other.csv", "job6.csv"), other), ("job7.csv", ours)]
  expect_result(ticket, logs + each([], [("later.csv", ours)]), CommandResult { stdout })
}

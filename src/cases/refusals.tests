// The owner's cases on tickets and logs that can't be used.
import server/scenarios { CommandResult }
import ../helpers { log_text, pass, sheet, ticket_for }
import ./command { expect_result }

test "a percent in thousandths is refused" with scenarios {
  ticket =
    ticket_for(100, [sheet("cover", [pass("print", allow: `{"setup": 5, "percent": 2.125}`)])])
  stderr = `sheets: ticket.json: "sheets[0].passes[0].allow.percent": `
    + "must be a number from 0 to 99.99, in hundredths\n"
  expect_result(ticket, [], CommandResult { exit_code: 2, stderr }, "--plan")
}

test "a piece can't count as 0, or as a fraction" with scenarios {
  (value, reason) = each(("0", "must be at least 1"), ("1.5", "must be a whole number"))
  ticket = ticket_for(1000, [sheet("flyer", [pass("print", counts_as: value)])])
  press = "08:00 press run 70001 7/flyer/print; 08:30 press stop 71001"
  stderr = `sheets: ticket.json: "sheets[0].passes[0].counts_as": ` + "{reason}\n"
  expect_result(ticket, [("press.csv", log_text(press))], CommandResult { exit_code: 2, stderr })
}

test "two ditto marks don't hide a jam" with scenarios {
  ticket = ticket_for(1000, [sheet("cover", [pass("print")])])
  press = """
    time,machine,event,counter,job,sheet,pass,notes
    2027-01-04 08:00,press,setup,0,7,cover,print,new plates
    2027-01-04 08:10,press,run,40,,,,"
    2027-01-04 08:30,press,spoil,540,,,,jam
    2027-01-04 08:40,press,run,640,,,,"
    2027-01-04 09:00,press,stop,1040,,,,

    """
  stderr =
    "sheets: press.csv: line 3: a cell holds a line break, so look for a stray quotation mark\n"
  expect_result(ticket, [("press.csv", press)], CommandResult { exit_code: 2, stderr })
}

test "a log whose times go back is refused" with scenarios {
  ticket = ticket_for(1000, [sheet("leaf", [pass("print")])])
  press = log_text("08:00 press run 0 7/leaf/print; 09:00 press read 500; 08:30 press stop 1000")
  stderr = "sheets: press.csv: line 4: this is earlier than the row before it for press\n"
  logs = [("press.csv", press)]
  expect_result(ticket, logs, CommandResult { exit_code: 2, stderr })
}

// These tests run the real main on a simulated machine.
import server/scenarios { CommandResult, run_command, start_command, write_file }
import ./helpers { allowing, header, log_text, ticket_text, with_binding }

const full_order = """
  08:00 press setup 0 7/cover/print; 08:30 press run 5; 09:00 press run 30 7/inner/print
  10:00 press stop 240
  09:00 cutter run 0 7/cover/cut; 09:30 cutter stop 25
  10:00 folder run 0 7/cover/fold; 11:00 folder stop 100
  """

fn with_log(shorthand: Str, scene: fn()) {
  scenarios.run(main, autostart: false, () => {
    write_file("ticket", ticket_text)
    write_file("log", log_text(shorthand))
    scene()
  })
}

fn refused(message: Str) -> CommandResult {
  CommandResult { exit_code: 2, stderr: "sheets: {message}\n" }
}

test "an order that can be bound exits with 0" with scenarios {
  stdout = """
    Job 7: 100 complete booklets for an order of 100.

    Finished sheets
      Sheet  Needed  Finished  Booklets
      cover     100       100       100  <- scarcest
      inner     200       210       105

    Where the paper went
      Sheet  Pass   Cause        Pieces  Booklets' worth
      cover  print  setup waste       5               20

    Passes of cover
      Pass   Entered  Setup waste  Run waste  Missing  Waiting  Passed on  Cut into
      print       30            5          0        0        0         25
      cut         25            0          0        0        0         25       100
      fold       100            0          0        0        0        100

    Passes of inner
      Pass   Entered  Setup waste  Run waste  Missing  Waiting  Passed on  Cut into
      print      210            0          0        0        0        210

    """
  with_log(full_order, () => { expect run_command("ticket log") == CommandResult { stdout } })
}

test "an order that's one short exits with 1" with scenarios {
  with_log(full_order.replace("stop 100", "stop 99"), () => {
    ran = run_command("ticket log")
    expect ran.exit_code == 1
    expect ran.stdout.starts_with("Job 7: 99 complete booklets for an order of 100, 1 short.\n")
  })
}

test "doubts are announced at the top and listed at the end" with scenarios {
  with_log(full_order.replace("stop 100", "stop 103"), () => {
    stdout = run_command("ticket log").stdout
    expect stdout.lines()[1] == "Check 1 doubt about the logs, listed at the end."
    expect stdout.ends_with("  log:9: folder counted 3 more than was waiting at cover / fold.\n")
  })
}

test "a reset that opens the next log isn't a run, whatever else that log holds" with scenarios {
  with_log("08:00 press run 100 7/inner/print; 12:00 press read 600", () => {
    write_file(
      "later",
      log_text("07:00 folder read 9; 12:00 press reset 90000; 13:00 press stop 90200"),
    )
    ran = run_command("ticket log later")
    expect ran.stdout.contains("\n  inner     200       700       350\n")
    expect not ran.stdout.contains("doubt")
    expect run_command("ticket later log later") == ran
  })
}

test "logs of other jobs aren't passed off as this one's" with scenarios {
  with_log(full_order.replace("7/", "8/"), () => {
    expect run_command("ticket log").stdout.lines()[1] == "The logs count nothing for this job."
  })
}

test "input that can't be used exits with 2, and prints no report" with scenarios {
  with_log("08:00 press run 0 7/cover/print; 09:00 press stop {Int.max_value()}", () => {
    write_file("late", log_text("25:00 press run 0"))
    write_file("twins", ticket_text.replace("inner", "cover"))
    expect run_command("ticket gone") == refused("gone: no such file or folder")
    expect run_command("twins log") == refused("twins: two sheets are called cover")
    expect run_command("ticket log") == refused("the counts for cover are too large to add up")
    expect run_command("ticket log late")
      == refused("late: line 2: expected a time such as 2027-01-04 08:30")
    expect run_command("ticket").exit_code == 2
  })
}

test "a plan warns of logs that count nothing, but not of having no logs" with scenarios {
  with_log(full_order, () => {
    write_file("blank", header)
    alone = run_command("--plan ticket")
    expect alone.exit_code == 1 and alone.stdout.lines()[1] == ""
    expect run_command("--plan ticket blank").stdout
      == alone.stdout.replace("100.\n", "100.\nThe logs count nothing for this job.\n")
  })
}

test "a plan for a finished job lists no pass, and exits with 0" with scenarios {
  stdout = """
    Job 7: plan 100 sets for an order of 100.

    Paper to print
      Sheet  Needed  Finished  Fresh sheets
      cover     100       100             0
      inner     200       210             0

    """
  with_log(full_order, () => {
    expect run_command("--plan ticket log") == CommandResult { stdout }
  })
}

test "a plan that's too large is refused by its sheet's name" with scenarios {
  huge = "\{\"setup\": {Int.max_value()}}"
  with_log(full_order, () => {
    write_file("pass", ticket_text.replace(`"print"}]`, allowing("print", huge, `"print"}]`)))
    write_file("binder", with_binding(huge))
    expect run_command("--plan pass")
      == refused("there's no plan for inner, since its numbers grow too large")
    expect run_command("--plan binder")
      == refused("there's no plan for cover, since its numbers grow too large")
  })
}

test "a report or a plan that's lost isn't taken for a verdict" with scenarios {
  command = each("ticket log", "--plan ticket log")
  with_log(full_order, () => {
    process = start_command(command)
    process.close_output()
    expect process.wait_for_exit(1m) == 3
  })
}

test "a damaged ticket or log gets a report or a refusal, and never a panic" (
  is_ticket: Bool,
  position: u16,
  new_byte: u8?,
) with scenarios {
  var input = if is_ticket { copy ticket_text.bytes } else { log_text(full_order).into_bytes() }
  index = Int(position) % input.size
  if new_byte is some(byte) { input[index] = byte } else { input.truncate(index) }
  with_log(full_order, () => {
    write_file(if is_ticket { "ticket" } else { "log" }, input)
    ran = run_command("ticket log")
    expect ran.exit_code <= 2 and ran.stdout.is_empty() == (ran.exit_code == 2)
  })
}

const example_files = embed "../example/"
const example_report: [u8] = embed "../example/report.txt"

test "the example prints the report that's kept beside it" with scenarios {
  scenarios.run(main, autostart: false, () => {
    for (name, contents) in example_files { write_file("{name}", contents) }
    expect run_command("ticket.json press.csv finishing.csv")
      == CommandResult { exit_code: 1, stdout: example_report.utf8_lossy() }
  })
}

// The cases in this folder are whole reports and plans that the shop's owner has checked. This runs
// them through the real main, on a simulated machine.
import server/scenarios { CommandResult, run_command, write_file }
import ../main

// The result has to be the same with the logs in reverse order, and with each given twice.
pub fn expect_result(ticket: Str, logs: [(Str, Text)], expected: CommandResult, options: Str = "") {
  scenarios.run(main.main, autostart: false, () => {
    write_file("ticket.json", ticket)
    for (name, text) in logs { write_file("{name}", text) }
    names = logs.map(log => log.0)
    for given in [names, names.reversed(), names + names] {
      expect run_command("{options} ticket.json {given.join(" ")}") == expected
    }
  })
}

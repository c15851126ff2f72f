import ./helpers { job_from, log }

fn mode_after(shorthand: Str) -> Mode {
  var state = State {}
  rows = log("08:00 m run 0 7/cover/print; {shorthand}")
  for row in rows { state = state.after(row) }
  state.mode
}

test mode_after {
  "09:00 m read 5 7/cover/print"                  => :feeding(:good)
  "09:00 m found 5 7/inner/print"                 => :feeding(:good)
  "09:00 m read 5 7/inner/print"                  => :unclear
  "09:00 m reset 5 7/inner/print; 10:00 m read 5" => :unclear
  "09:00 m read 5 7/inner/print; 10:00 m spoil 5" => :feeding(:run_waste)
  "09:00 m stop 5; 10:00 m read 5 7/inner/print"  => :stopped
}

test "a 0 is trusted after a `stop` that names other work, but not after such a `read`" {
  (event, leaves) = each(("stop", 1000), ("read", 0))
  rebuilt = job_from("""
    07:00 m run 0 6/card/print; 08:00 m {event} 900 7/inner/print
    08:10 m run 0 7/inner/print; 09:00 m stop 1000
    """)
  expect rebuilt.accounts[1].route.finished == leaves
}

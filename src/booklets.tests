import ./helpers { job_from }

fn with_96_covers(inner_leaves: Int) -> Count {
  job = job_from("""
    08:00 press run 0 7/cover/print; 09:00 press run 24 7/inner/print
    10:00 press stop {24 + inner_leaves}
    09:00 cutter run 0 7/cover/cut; 09:30 cutter stop 24
    10:00 folder run 0 7/cover/fold; 11:00 folder stop 96
    """)
  possible(job.accounts)
}

test "the scarcest sheet is the one that makes the fewest whole booklets" {
  expect with_96_covers(0) == 0
  expect with_96_covers(151) == 75
  expect with_96_covers(192) == 96
  expect with_96_covers(5000) == 96
}

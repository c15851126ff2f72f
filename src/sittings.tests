import ./helpers { job_from }
import ./report

test "a pass is joined across a rush job, a stop and a second press" {
  job = job_from("""
    08:00 a setup 0 7/inner/print; 08:10 a run 20; 08:30 a read 40
    09:00 a run 70 8/flyer/print
    10:00 a setup 900 7/inner/print; 10:10 a run 905; 11:00 a stop 965
    13:00 a run 965; 14:00 a stop 1005
    09:30 b run 0 7/inner/print; 09:45 b stop 50
    """)
  pile = job.accounts[1].route.piles[0]
  expect (pile.entered, pile.setup_waste, pile.passed_on) == (225, 25, 200)
  expect report.render(job).ends_with("""
    Interrupted passes, joined above
      Sheet  Pass   Machine  From              To                Fed  Setup waste
      inner  print  a        2027-01-04 08:00  2027-01-04 09:00   70           20
      inner  print  b        2027-01-04 09:30  2027-01-04 09:45   50            0
      inner  print  a        2027-01-04 10:00  2027-01-04 11:00   65            5
      inner  print  a        2027-01-04 13:00  2027-01-04 14:00   40            0

    """)
}

test "a sitting leaves out counts that had no paper, as its pass does" {
  job = job_from("08:00 a run 0 7/cover/print; 09:00 a run 10 7/cover/cut; 10:00 a stop 99")
  expect job.accounts[0].sittings[1].map(sitting => sitting.fed) == [10]
}

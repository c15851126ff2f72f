Job 4417: 912 complete booklets for an order of 1,000, 88 short.

Finished sheets
  Sheet  Needed  Finished  Booklets
  cover   1,000       912       912  <- scarcest
  ruled   3,000     3,120     1,040

To fill the order
  cover: finish the 10 waiting at cut.
  cover: reprint at least 12 sheets, or 61 to allow for waste.

Where the paper went
  Sheet  Pass   Cause                    Pieces  Booklets' worth
  cover  print  setup waste                  75              300
  cover  cut    missing before the pass      20               80
  ruled  back   setup waste                 100               66
  cover  fold   run waste                    38               38
  ruled  front  setup waste                  50               33
  cover  fold   setup waste                  18               18
  cover  cut    setup waste                   3               12
  ruled  fold   setup waste                  30               10
  ruled  cut    setup waste                   5                3

Passes of cover
  Pass   Entered  Setup waste  Run waste  Missing  Waiting  Passed on  Cut into
  print      350           75          0        0        0        275
  cut        275            3          0       20       10        242       968
  fold       968           18         38        0        0        912

Passes of ruled
  Pass   Entered  Setup waste  Run waste  Missing  Waiting  Passed on  Cut into
  front    1,730           50          0        0        0      1,680
  back     1,680          100          0        0        0      1,580
  cut      1,580            5          0        0        0      1,575     3,150
  fold     3,150           30          0        0        0      3,120

Interrupted passes, joined above
  Sheet  Pass   Machine  From              To                Fed  Setup waste
  cover  print  press    2027-01-04 08:00  2027-01-04 08:40  305           40
  cover  print  press    2027-01-05 15:00  2027-01-05 15:25   45           35
  ruled  back   press    2027-01-04 10:30  2027-01-04 11:15  745           45
  ruled  back   press    2027-01-04 13:30  2027-01-04 14:30  935           55

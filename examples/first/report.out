== Kari

From        To          Days  Benefit   Rate  Paid   Total  Offsets a day
2026-03-01  2026-03-21    21  parental   800   800  16,800
2026-03-22  2026-03-31    10  sickness   500   500   5,000
                              parental   800   300   3,000  500 for sickness

Month    Benefit     Old     New  Difference  Verdict
2026-03  sickness  5,000   5,000           0  same
2026-03  parental  9,300  19,800     +10,500  approved
                                     +10,500    dated_offsets, approved by V-1

The comparison passed. Monthly payments: 1 same, 1 approved, 0 review, 0 failed.

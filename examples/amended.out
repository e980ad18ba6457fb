== Ingrid keeps her minimum until her disability has a break

From        To          Days  Rules       Benefit      Rate   Paid   Total  Offsets a day
2026-04-21  2026-04-30    10  original    sickness    1,000  1,000  10,000
                                          disability    712    300   3,000  412 for sickness, down to the minimum
2026-05-01  2026-06-10    41  2026-05-01  sickness    1,000  1,000  41,000
                                          disability    745    314  12,874  431 for sickness, down to the minimum
2026-06-11  2026-06-20    10  2026-06-11  sickness    1,000  1,000  10,000
                                          disability    745    314   3,140  431 for sickness, down to the kept minimum
2026-06-21  2026-06-21     1  2026-06-11  sickness    1,000  1,000   1,000
2026-06-22  2026-06-30     9  2026-06-11  sickness    1,000  1,000   9,000
                                          disability    745    100     900  645 for sickness, down to the minimum

Month    Benefit        Old     New  Difference  Verdict
2026-04  sickness    10,000  10,000           0  same
2026-04  disability       0   3,000      +3,000  approved
                                         +3,000    protected_minimums, approved by V-6
2026-05  sickness    31,000  31,000           0  same
2026-05  disability       0   9,734      +9,734  approved
                                         +9,734    protected_minimums, approved by V-6
2026-06  sickness    30,000  30,000           0  same
2026-06  disability       0   7,180      +7,180  approved
                                         +7,180    protected_minimums, approved by V-6

== Kari's parental benefit comes first from 11 June

From        To          Days  Rules       Benefit    Rate   Paid   Total  Offsets a day
2026-06-01  2026-06-10    10  2026-05-01  sickness  1,000  1,000  10,000
                                          parental    800      0       0  800 for sickness
2026-06-11  2026-07-10    30  2026-06-11  parental    800    800  24,000
                                          sickness  1,000    200   6,000  800 for parental

Month    Benefit      Old     New  Difference  Verdict
2026-06  sickness  30,000  14,000     -16,000  approved
                                      -16,000    new_precedence, approved by V-8
2026-06  parental       0  16,000     +16,000  approved
                                      +16,000    new_precedence, approved by V-7
2026-07  sickness  10,000   2,000      -8,000  approved
                                       -8,000    new_precedence, approved by V-8
2026-07  parental       0   8,000      +8,000  approved
                                       +8,000    new_precedence, approved by V-7

The comparison passed. Monthly payments: 3 same, 7 approved, 0 review, 0 failed.

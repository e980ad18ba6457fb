== Per loses more to the new precedence than was approved

From        To          Days  Benefit       Rate  Paid   Total  Offsets a day
2026-03-01  2026-03-31    31  disability     712   712  22,072
                              unemployment   620   208   6,448  412 for disability

Month    Benefit          Old     New  Difference  Verdict
2026-03  unemployment  19,220   6,448     -12,772  FAILED
                                           -5,000    new_precedence, approved by V-4
                                          -14,220    NOT APPROVED: new_precedence, over the limit of V-4
                                           +6,448    protected_minimums, approved by V-6
2026-03  disability     2,852  22,072     +19,220  approved
                                          +19,220    new_precedence, approved by V-3

== Sofie meets the old module's December exception

From        To          Days  Benefit   Rate  Paid   Total  Offsets a day
2026-12-01  2026-12-06     6  parental   800   800   4,800
2026-12-07  2026-12-31    25  sickness   500   500  12,500
                              parental   800   300   7,500  500 for sickness

Month    Benefit      Old     New  Difference  Verdict
2026-12  sickness  12,500  12,500           0  same
2026-12  parental  17,050  12,300      -4,750  FAILED
                                       -7,750    UNEXPLAINED: the old module departs from the known shortcut
                                       +3,000    dated_offsets, approved by V-1

FAILED: 2026-03 unemployment: Per loses more to the new precedence than was approved
FAILED: 2026-12 parental: Sofie meets the old module's December exception
The comparison FAILED. Monthly payments: 1 same, 1 approved, 0 review, 2 failed.

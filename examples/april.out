== Kari falls ill on 20 March

From        To          Days  Benefit       Rate  Paid   Total  Offsets a day
2026-04-01  2026-04-05     5  sickness       600   600   3,000
                              unemployment   620   100     500  520 for sickness, down to the minimum
2026-04-06  2026-04-30    25  unemployment   620   620  15,500

Month    Benefit         Old     New  Difference  Verdict
2026-04  sickness      3,000   3,000           0  same
2026-04  unemployment    600  16,000     +15,400  approved
                                         +15,000    dated_offsets, approved by V-1
                                            +400    protected_minimums, approved by V-6

== Ingrid moves from unemployment to work assessment

From        To          Days  Benefit          Rate  Paid   Total  Offsets a day
2026-04-01  2026-04-25    25  unemployment      620   620  15,500
2026-04-26  2026-04-30     5  work_assessment   712   712   3,560
                              unemployment      620   158     790  462 for work_assessment

Month    Benefit             Old     New  Difference  Verdict
2026-04  unemployment     18,600  16,290      -2,310  approved
                                              -3,100    new_precedence, approved by V-4
                                                +790    protected_minimums, approved by V-6
2026-04  work_assessment     460   3,560      +3,100  approved
                                              +3,100    new_precedence, approved by V-3

The comparison passed. Monthly payments: 1 same, 3 approved, 0 review, 0 failed.

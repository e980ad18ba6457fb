== Kari falls ill on 20 March

From        To          Days  Benefit       Rate  Paid   Total  Offsets a day
2026-03-01  2026-03-19    19  unemployment   620   620  11,780
2026-03-20  2026-04-05    17  sickness       600   600  10,200
                              unemployment   620   100   1,700  520 for sickness, down to the minimum
2026-04-06  2026-04-30    25  unemployment   620   620  15,500

Month    Benefit         Old     New  Difference  Verdict
2026-03  sickness      7,200   7,200           0  same
2026-03  unemployment    620  12,980     +12,360  approved
                                         +11,400    dated_offsets, approved by V-1
                                            +960    protected_minimums, approved by V-6
2026-04  sickness      3,000   3,000           0  same
2026-04  unemployment    600  16,000     +15,400  approved
                                         +15,000    dated_offsets, approved by V-1
                                            +400    protected_minimums, approved by V-6

== Ola has three benefits at once

From        To          Days  Benefit     Rate  Paid   Total  Offsets a day
2026-06-01  2026-06-30    30  sickness     500   500  15,000
                              parental     400     0       0  400 for sickness
                              disability   745   645  19,350  100 for sickness

Month    Benefit        Old     New  Difference  Verdict
2026-06  sickness    15,000  15,000           0  same
2026-06  parental         0       0           0  same
2026-06  disability       0  19,350     +19,350  approved
                                        +19,350    deduct_once, approved by V-5

== Ingrid moves from unemployment to work assessment

From        To          Days  Benefit          Rate  Paid   Total  Offsets a day
2026-04-01  2026-04-25    25  unemployment      620   620  15,500
2026-04-26  2026-04-30     5  work_assessment   712   712   3,560
                              unemployment      620   158     790  462 for work_assessment
2026-05-01  2026-05-05     5  work_assessment   745   745   3,725
                              unemployment      620   125     625  495 for work_assessment
2026-05-06  2026-05-31    26  work_assessment   745   745  19,370

Month    Benefit             Old     New  Difference  Verdict
2026-04  unemployment     18,600  16,290      -2,310  approved
                                              -3,100    new_precedence, approved by V-4
                                                +790    protected_minimums, approved by V-6
2026-04  work_assessment     460   3,560      +3,100  approved
                                              +3,100    new_precedence, approved by V-3
2026-05  unemployment      3,100     625      -2,475  approved
                                              -3,100    new_precedence, approved by V-4
                                                +625    protected_minimums, approved by V-6
2026-05  work_assessment   3,875  23,095     +19,220  approved
                                             +16,120    dated_offsets, approved by V-1
                                              +3,100    new_precedence, approved by V-3

== Nils's sick leave is doubled on 16 June

From        To          Days  Benefit      Rate   Paid   Total  Offsets a day
2026-05-04  2026-05-15    12  sickness    1,000  1,000  12,000
2026-05-16  2026-05-31    16  no benefit
2026-06-01  2026-06-15    15  sickness      200    200   3,000
                              parental      480    280   4,200  200 for sickness
2026-06-16  2026-06-30    15  sickness      400    400   6,000
                              parental      480     80   1,200  400 for sickness

Month    Benefit      Old     New  Difference  Verdict
2026-05  sickness  12,000  12,000           0  same
2026-06  sickness   9,000   9,000           0  same
2026-06  parental   8,400   5,400      -3,000  approved
                                       -3,000    dated_offsets, approved by V-2

The comparison passed. Monthly payments: 6 same, 8 approved, 0 review, 0 failed.

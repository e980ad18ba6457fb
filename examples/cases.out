== Kari falls ill on 20 March

From        To          Days  Benefit       Rate  Paid   Total  Offsets a day
2026-03-01  2026-03-19    19  unemployment   620   620  11,780
2026-03-20  2026-04-05    17  sickness       600   600  10,200
                              unemployment   620   100   1,700  520 for sickness, down to the minimum
2026-04-06  2026-04-30    25  unemployment   620   620  15,500

== Ola has three benefits at once

From        To          Days  Benefit     Rate  Paid   Total  Offsets a day
2026-06-01  2026-06-30    30  sickness     500   500  15,000
                              parental     400     0       0  400 for sickness
                              disability   745   645  19,350  100 for sickness

== Ingrid moves from unemployment to work assessment

From        To          Days  Benefit          Rate  Paid   Total  Offsets a day
2026-04-01  2026-04-25    25  unemployment      620   620  15,500
2026-04-26  2026-04-30     5  work_assessment   712   712   3,560
                              unemployment      620   158     790  462 for work_assessment
2026-05-01  2026-05-05     5  work_assessment   745   745   3,725
                              unemployment      620   125     625  495 for work_assessment
2026-05-06  2026-05-31    26  work_assessment   745   745  19,370

== Nils's sick leave is doubled on 16 June

From        To          Days  Benefit      Rate   Paid   Total  Offsets a day
2026-05-04  2026-05-15    12  sickness    1,000  1,000  12,000
2026-05-16  2026-05-31    16  no benefit
2026-06-01  2026-06-15    15  sickness      200    200   3,000
                              parental      480    280   4,200  200 for sickness
2026-06-16  2026-06-30    15  sickness      400    400   6,000
                              parental      480     80   1,200  400 for sickness


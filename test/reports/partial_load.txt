Combinations
name   dead   live
C     1.000  0.000

Peaks among the points listed below
                            value  span   x (m)  combination  loaded spans
Shear (kN)       highest   55.000     1  0.000   C            none
Shear (kN)       lowest   -45.000     1  5.000   C            none
Moment (kNm)     highest  235.125     1  4.550   C            none
Moment (kNm)     lowest     0.000     1  0.000   C            none
Deflection (mm)  highest   48.720     1  4.852   C            none
Deflection (mm)  lowest     0.000     1  0.000   C            none

Support forces (kN), positive upward
support  type    highest  combination  loaded spans  lowest  combination  loaded spans
      1  pin      55.000  C            none          55.000  C            none
      2  roller   45.000  C            none          45.000  C            none

Balance of the unfactored support forces (kN)
               dead  live on every span
support 1    55.000               0.000
support 2    45.000               0.000
total load  100.000               0.000
Before rounding, forces and moments balance exactly under every arrangement of live load.

Shear (kN), positive where the forces to the left push up
span    x (m)  highest  combination  loaded spans   lowest  combination  loaded spans
   1   0.000    55.000  C            none           55.000  C            none
   1   1.000    55.000  C            none           55.000  C            none
   1   2.000    55.000  C            none           55.000  C            none
   1   3.000    55.000  C            none           55.000  C            none
   1   4.000    55.000  C            none           55.000  C            none
   1   4.550     0.000  C            none            0.000  C            none
   1   4.852   -30.200  C            none          -30.200  C            none
   1   5.000   -45.000  C            none          -45.000  C            none
   1   6.000   -45.000  C            none          -45.000  C            none
   1   7.000   -45.000  C            none          -45.000  C            none
   1   8.000   -45.000  C            none          -45.000  C            none
   1   9.000   -45.000  C            none          -45.000  C            none
   1  10.000   -45.000  C            none          -45.000  C            none

Moment (kNm), positive where the beam sags
span    x (m)  highest  combination  loaded spans   lowest  combination  loaded spans
   1   0.000     0.000  C            none            0.000  C            none
   1   1.000    55.000  C            none           55.000  C            none
   1   2.000   110.000  C            none          110.000  C            none
   1   3.000   165.000  C            none          165.000  C            none
   1   4.000   220.000  C            none          220.000  C            none
   1   4.550   235.125  C            none          235.125  C            none
   1   4.852   230.565  C            none          230.565  C            none
   1   5.000   225.000  C            none          225.000  C            none
   1   6.000   180.000  C            none          180.000  C            none
   1   7.000   135.000  C            none          135.000  C            none
   1   8.000    90.000  C            none           90.000  C            none
   1   9.000    45.000  C            none           45.000  C            none
   1  10.000     0.000  C            none            0.000  C            none

Deflection (mm), positive where the beam moves down
span    x (m)  highest  combination  loaded spans  lowest  combination  loaded spans
   1   0.000     0.000  C            none           0.000  C            none
   1   1.000    14.950  C            none          14.950  C            none
   1   2.000    28.591  C            none          28.591  C            none
   1   3.000    39.613  C            none          39.613  C            none
   1   4.000    46.706  C            none          46.706  C            none
   1   4.550    48.468  C            none          48.468  C            none
   1   4.852    48.720  C            none          48.720  C            none
   1   5.000    48.661  C            none          48.661  C            none
   1   6.000    45.357  C            none          45.357  C            none
   1   7.000    37.768  C            none          37.768  C            none
   1   8.000    26.964  C            none          26.964  C            none
   1   9.000    14.018  C            none          14.018  C            none
   1  10.000     0.000  C            none           0.000  C            none

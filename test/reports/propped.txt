Combinations
name   dead   live
C     1.000  0.000

Peaks among the points listed below
                            value  span   x (m)  combination  loaded spans
Shear (kN)       highest   50.000     1  0.000   C            none
Shear (kN)       lowest   -30.000     1  8.000   C            none
Moment (kNm)     highest   45.000     1  5.000   C            none
Moment (kNm)     lowest   -80.000     1  0.000   C            none
Deflection (mm)  highest   11.092     1  4.628   C            none
Deflection (mm)  lowest     0.000     1  0.000   C            none

Support forces (kN), positive upward
support  type    highest  combination  loaded spans  lowest  combination  loaded spans
      1  fixed    50.000  C            none          50.000  C            none
      2  roller   30.000  C            none          30.000  C            none

Support moments (kNm), positive counterclockwise
support  type   highest  combination  loaded spans  lowest  combination  loaded spans
      1  fixed   80.000  C            none          80.000  C            none

Balance of the unfactored support forces (kN)
              dead  live on every span
support 1   50.000               0.000
support 2   30.000               0.000
total load  80.000               0.000
Before rounding, forces and moments balance exactly under every arrangement of live load.

Shear (kN), positive where the forces to the left push up
span   x (m)  highest  combination  loaded spans   lowest  combination  loaded spans
   1  0.000    50.000  C            none           50.000  C            none
   1  4.628     3.720  C            none            3.720  C            none
   1  5.000     0.000  C            none            0.000  C            none
   1  8.000   -30.000  C            none          -30.000  C            none

Moment (kNm), positive where the beam sags
span   x (m)  highest  combination  loaded spans   lowest  combination  loaded spans
   1  0.000   -80.000  C            none          -80.000  C            none
   1  4.628    44.308  C            none           44.308  C            none
   1  5.000    45.000  C            none           45.000  C            none
   1  8.000     0.000  C            none            0.000  C            none

Deflection (mm), positive where the beam moves down
span   x (m)  highest  combination  loaded spans  lowest  combination  loaded spans
   1  0.000     0.000  C            none           0.000  C            none
   1  4.628    11.092  C            none          11.092  C            none
   1  5.000    10.938  C            none          10.938  C            none
   1  8.000     0.000  C            none           0.000  C            none

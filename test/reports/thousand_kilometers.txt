Combinations
name   dead   live
C     1.000  0.000

Peaks among the points listed below
                                       value  span         x (m)  combination  loaded spans
Shear (kN)       highest         6250000.000     1        0.000   C            none
Shear (kN)       lowest         -3750000.000     1  1000000.000   C            none
Moment (kNm)     highest    703125000000.000     1   625000.000   C            none
Moment (kNm)     lowest   -1250000000000.000     1        0.000   C            none
Deflection (mm)  highest              54.161     1   578464.835   C            none
Deflection (mm)  lowest                0.000     1        0.000   C            none

Support forces (kN), positive upward
support  type        highest  combination  loaded spans       lowest  combination  loaded spans
      1  fixed   6250000.000  C            none          6250000.000  C            none
      2  roller  3750000.000  C            none          3750000.000  C            none

Support moments (kNm), positive counterclockwise
support  type             highest  combination  loaded spans             lowest  combination  loaded spans
      1  fixed  1250000000000.000  C            none          1250000000000.000  C            none

Balance of the unfactored support forces (kN)
                    dead  live on every span
support 1    6250000.000               0.000
support 2    3750000.000               0.000
total load  10000000.000               0.000
Before rounding, forces and moments balance exactly under every arrangement of live load.

Shear (kN), positive where the forces to the left push up
span         x (m)       highest  combination  loaded spans        lowest  combination  loaded spans
   1        0.000    6250000.000  C            none           6250000.000  C            none
   1   578464.835     465351.650  C            none            465351.650  C            none
   1   625000.000          0.000  C            none                 0.000  C            none
   1  1000000.000   -3750000.000  C            none          -3750000.000  C            none

Moment (kNm), positive where the beam sags
span         x (m)             highest  combination  loaded spans              lowest  combination  loaded spans
   1        0.000   -1250000000000.000  C            none          -1250000000000.000  C            none
   1   578464.835     692297392092.114  C            none            692297392092.114  C            none
   1   625000.000     703125000000.000  C            none            703125000000.000  C            none
   1  1000000.000                0.000  C            none                       0.000  C            none

Deflection (mm), positive where the beam moves down
span         x (m)  highest  combination  loaded spans  lowest  combination  loaded spans
   1        0.000     0.000  C            none           0.000  C            none
   1   578464.835    54.161  C            none          54.161  C            none
   1   625000.000    53.406  C            none          53.406  C            none
   1  1000000.000     0.000  C            none           0.000  C            none

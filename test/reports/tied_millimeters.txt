Combinations
name      dead      live
C     1.000000  0.000000

Peaks among the points listed below
                               value  span      x (m)  combination  loaded spans
Shear (kN)       highest   60.020000     1  0.000000   C            none
Shear (kN)       lowest   -60.020000     1  3.001000   C            none
Moment (kNm)     highest   45.030000     1  1.500000   C            none
Moment (kNm)     lowest     0.000000     1  0.000000   C            none
Deflection (mm)  highest    8.448755     1  1.500000   C            none
Deflection (mm)  lowest     0.000000     1  0.000000   C            none

Support forces (kN), positive upward
support  type      highest  combination  loaded spans     lowest  combination  loaded spans
      1  pin     60.020000  C            none          60.020000  C            none
      2  roller  60.020000  C            none          60.020000  C            none

Balance of the unfactored support forces (kN)
                  dead  live on every span
support 1    60.020000            0.000000
support 2    60.020000            0.000000
total load  120.040000            0.000000
Before rounding, forces and moments balance exactly under every arrangement of live load.

Shear (kN), positive where the forces to the left push up
span      x (m)     highest  combination  loaded spans      lowest  combination  loaded spans
   1  0.000000    60.020000  C            none           60.020000  C            none
   1  1.500000     0.020000  C            none            0.020000  C            none
   1  3.001000   -60.020000  C            none          -60.020000  C            none

Moment (kNm), positive where the beam sags
span      x (m)    highest  combination  loaded spans     lowest  combination  loaded spans
   1  0.000000    0.000000  C            none           0.000000  C            none
   1  1.500000   45.030000  C            none          45.030000  C            none
   1  3.001000    0.000000  C            none           0.000000  C            none

Deflection (mm), positive where the beam moves down
span      x (m)   highest  combination  loaded spans    lowest  combination  loaded spans
   1  0.000000   0.000000  C            none          0.000000  C            none
   1  1.500000   8.448755  C            none          8.448755  C            none
   1  3.001000   0.000000  C            none          0.000000  C            none

Combinations
name   dead   live
C     1.000  0.000

Peaks among the points listed below
                            value  span   x (m)  combination  loaded spans
Shear (kN)       highest   40.000     2  4.000   C            none
Shear (kN)       lowest   -40.000     1  4.000   C            none
Moment (kNm)     highest    0.000     1  0.000   C            none
Moment (kNm)     lowest   -80.000     1  4.000   C            none
Deflection (mm)  highest   21.333     2  8.000   C            none
Deflection (mm)  lowest    -1.680     1  2.520   C            none

Support forces (kN), positive upward
support  type    highest  combination  loaded spans  lowest  combination  loaded spans
      1  pin       0.000  C            none           0.000  C            none
      2  roller   80.000  C            none          80.000  C            none

Balance of the unfactored support forces (kN)
              dead  live on every span
support 1    0.000               0.000
support 2   80.000               0.000
total load  80.000               0.000
Before rounding, forces and moments balance exactly under every arrangement of live load.

Shear (kN), positive where the forces to the left push up
span   x (m)  highest  combination  loaded spans   lowest  combination  loaded spans
   1  0.000     0.000  C            none            0.000  C            none
   1  2.520   -25.200  C            none          -25.200  C            none
   1  4.000   -40.000  C            none          -40.000  C            none
   2  4.000    40.000  C            none           40.000  C            none
   2  8.000     0.000  C            none            0.000  C            none

Moment (kNm), positive where the beam sags
span   x (m)  highest  combination  loaded spans   lowest  combination  loaded spans
   1  0.000     0.000  C            none            0.000  C            none
   1  2.520   -31.752  C            none          -31.752  C            none
   1  4.000   -80.000  C            none          -80.000  C            none
   2  4.000   -80.000  C            none          -80.000  C            none
   2  8.000     0.000  C            none            0.000  C            none

Deflection (mm), positive where the beam moves down
span   x (m)  highest  combination  loaded spans  lowest  combination  loaded spans
   1  0.000     0.000  C            none           0.000  C            none
   1  2.520    -1.680  C            none          -1.680  C            none
   1  4.000     0.000  C            none           0.000  C            none
   2  4.000     0.000  C            none           0.000  C            none
   2  8.000    21.333  C            none          21.333  C            none

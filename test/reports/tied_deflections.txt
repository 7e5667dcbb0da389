Combinations
name   dead   live  use
S     1.000  1.000  service
zero  0.000  0.000  service
U     1.350  0.000  strength
Warning: shear, moment and support forces leave out the live load.
Warning: deflections apply only if these supports can pull down: 1

Peaks among the points listed below
                            value  span   x (m)  combination  loaded spans
Shear (kN)       highest   13.500     1  0.000   U            none
Shear (kN)       lowest   -13.500     1  4.000   U            none
Moment (kNm)     highest    4.500     1  2.000   U            none
Moment (kNm)     lowest    -9.000     1  0.000   U            none
Deflection (mm)  highest    3.333     1  2.000   S            none
Deflection (mm)  lowest    -3.333     1  2.000   S            1

Deflection limits (mm)
spans  combination  limit     allowed  worst  x (m)  loaded spans   used  result
1      S            span/300   13.333  3.333  2.000  none          0.250  ok
1      zero         1e1 mm     10.000  0.000  0.000  none          0.000  ok
2      S            span/300   13.333  3.333  6.000  none          0.250  ok
2      zero         1e1 mm     10.000  0.000  4.000  none          0.000  ok
All limits are met.

Support forces (kN), positive upward
support  type   highest  combination  loaded spans  lowest  combination  loaded spans
      1  fixed   13.500  U            none          13.500  U            none
      2  fixed   27.000  U            none          27.000  U            none
      3  fixed   13.500  U            none          13.500  U            none

Support moments (kNm), positive counterclockwise
support  type   highest  combination  loaded spans  lowest  combination  loaded spans
      1  fixed    9.000  U            none           9.000  U            none
      2  fixed    0.000  U            none           0.000  U            none
      3  fixed   -9.000  U            none          -9.000  U            none

Balance of the unfactored support forces (kN)
              dead  live on every span
support 1   10.000             -20.000
support 2   20.000             -20.000
support 3   10.000               0.000
total load  40.000             -40.000
Before rounding, forces and moments balance exactly under every arrangement of live load.

Shear (kN), positive where the forces to the left push up
span   x (m)  highest  combination  loaded spans   lowest  combination  loaded spans
   1  0.000    13.500  U            none           13.500  U            none
   1  2.000     0.000  U            none            0.000  U            none
   1  4.000   -13.500  U            none          -13.500  U            none
   2  4.000    13.500  U            none           13.500  U            none
   2  6.000     0.000  U            none            0.000  U            none
   2  8.000   -13.500  U            none          -13.500  U            none

Moment (kNm), positive where the beam sags
span   x (m)  highest  combination  loaded spans  lowest  combination  loaded spans
   1  0.000    -9.000  U            none          -9.000  U            none
   1  2.000     4.500  U            none           4.500  U            none
   1  4.000    -9.000  U            none          -9.000  U            none
   2  4.000    -9.000  U            none          -9.000  U            none
   2  6.000     4.500  U            none           4.500  U            none
   2  8.000    -9.000  U            none          -9.000  U            none

Deflection (mm), positive where the beam moves down
span   x (m)  highest  combination  loaded spans  lowest  combination  loaded spans
   1  0.000     0.000  S            none           0.000  S            none
   1  2.000     3.333  S            none          -3.333  S            1
   1  4.000     0.000  S            none           0.000  S            none
   2  4.000     0.000  S            none           0.000  S            none
   2  6.000     3.333  S            none           0.000  zero         none
   2  8.000     0.000  S            none           0.000  S            none

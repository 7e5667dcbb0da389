Combinations
name   dead   live  use
U     1.500  1.500  strength
S     0.900  1.000  service
Warning: deflections apply only if these supports can pull down: 1

Peaks among the points listed below
                             value  span   x (m)  combination  loaded spans
Shear (kN)       highest    57.000     2  4.000   U            2
Shear (kN)       lowest    -58.500     1  4.000   U            2
Moment (kNm)     highest    30.000     1  2.000   U            none
Moment (kNm)     lowest   -114.000     1  4.000   U            2
Deflection (mm)  highest     6.095     2  6.000   S            2
Deflection (mm)  lowest     -1.177     1  2.503   S            2

Deflection limits (mm)
spans  combination  limit     allowed   worst  x (m)  loaded spans   used  result
1      S            span/180   22.222  -1.177  2.503  2             0.053  ok
2      S            span/180   22.222   6.095  6.000  2             0.275  ok
All limits are met.

Support forces (kN), positive upward
support  type    highest  combination  loaded spans  lowest  combination  loaded spans
      1  pin      30.000  U            none           1.500  U            2
      2  roller  115.500  U            2             30.000  U            none

Balance of the unfactored support forces (kN)
              dead  live on every span
support 1   20.000             -19.000
support 2   20.000              57.000
total load  40.000              38.000
Before rounding, forces and moments balance exactly under every arrangement of live load.

Shear (kN), positive where the forces to the left push up
span   x (m)  highest  combination  loaded spans   lowest  combination  loaded spans
   1  0.000    30.000  U            none            1.500  U            2
   1  2.000     0.000  U            none          -28.500  U            2
   1  2.503    -7.545  U            none          -36.045  U            2
   1  4.000   -30.000  U            none          -58.500  U            2
   2  4.000    57.000  U            2               0.000  U            none
   2  6.000    57.000  U            2               0.000  U            none

Moment (kNm), positive where the beam sags
span   x (m)  highest  combination  loaded spans    lowest  combination  loaded spans
   1  0.000     0.000  U            none             0.000  U            none
   1  2.000    30.000  U            none           -27.000  U            2
   1  2.503    28.102  U            none           -43.233  U            2
   1  4.000     0.000  U            none          -114.000  U            2
   2  4.000     0.000  U            none          -114.000  U            2
   2  6.000     0.000  U            none             0.000  U            none

Deflection (mm), positive where the beam moves down
span   x (m)  highest  combination  loaded spans  lowest  combination  loaded spans
   1  0.000     0.000  S            none           0.000  S            none
   1  2.000     0.714  S            none          -1.095  S            2
   1  2.503     0.661  S            none          -1.177  S            2
   1  4.000     0.000  S            none           0.000  S            none
   2  4.000     0.000  S            none           0.000  S            none
   2  6.000     6.095  S            2             -1.143  S            none

Combinations
name   dead   live  use
ULS   1.350  1.500  strength
SLS   1.000  1.000  service

Peaks among the points listed below
                          value  span   x (m)  combination  loaded spans
Shear (kN)       highest   64.1     3  2.000   ULS          1,3,4
Shear (kN)       lowest   -33.5     5  9.000   ULS          3,4
Moment (kNm)     highest   96.8     4  4.400L  ULS          3,4
Moment (kNm)     lowest   -36.1     2  2.000   ULS          1
Deflection (mm)  highest   17.4     4  5.274   SLS          3,4
Deflection (mm)  lowest   -17.8     1  0.000   SLS          3,4

Deflection limits (mm)
spans  combination  limit     allowed  worst  x (m)  loaded spans   used  result
1,2    SLS          span/250     16.0  -17.8  0.000  3,4           1.114  FAILS
1,2    SLS          25 mm        25.0  -17.8  0.000  3,4           0.713  ok
3-5    SLS          span/250     28.0   17.4  5.274  3,4           0.622  ok
3-5    SLS          25 mm        25.0   17.4  5.274  3,4           0.696  ok
To meet all limits, multiply every EI by 1.114.

Support forces (kN), positive upward
support  type    highest  combination  loaded spans  lowest  combination  loaded spans
      3  pin        87.2  ULS          1,3,4           27.9  ULS          none
      6  roller     33.5  ULS          3,4             13.7  ULS          1

Balance of the unfactored support forces (kN)
            dead  live on every span
support 3   20.6                39.6
support 6   13.4                 7.4
total load  34.0                47.0
Before rounding, forces and moments balance exactly under every arrangement of live load.

Shear (kN), positive where the forces to the left push up
span   x (m)  highest  combination  loaded spans  lowest  combination  loaded spans
   1  0.000       0.0  ULS          none           -15.0  ULS          1
   1  0.500       0.0  ULS          none           -15.0  ULS          1
   2  0.500       0.0  ULS          none           -15.0  ULS          1
   2  2.000      -8.1  ULS          none           -23.1  ULS          1
   3  2.000      64.1  ULS          1,3,4           19.8  ULS          none
   3  2.270      60.2  ULS          1,3,4           18.3  ULS          none
   3  4.000      37.9  ULS          1,4              6.4  ULS          3
   4  4.000      37.9  ULS          1,4              6.4  ULS          3
   4  4.400L     35.7  ULS          1,4              4.2  ULS          3
   4  4.400R     11.1  ULS          1               -8.6  ULS          3,4
   4  5.274       6.4  ULS          1              -13.3  ULS          3,4
   4  7.000      -2.9  ULS          1              -22.7  ULS          3,4
   5  7.000      -2.9  ULS          1              -22.7  ULS          3,4
   5  9.000     -13.7  ULS          1              -33.5  ULS          3,4

Moment (kNm), positive where the beam sags
span   x (m)  highest  combination  loaded spans  lowest  combination  loaded spans
   1  0.000       0.0  ULS          none             0.0  ULS          none
   1  0.500       0.0  ULS          none            -7.5  ULS          1
   2  0.500       0.0  ULS          none            -7.5  ULS          1
   2  2.000      -6.1  ULS          none           -36.1  ULS          1
   3  2.000      -6.1  ULS          none           -36.1  ULS          1
   3  2.270       9.6  ULS          3,4            -29.8  ULS          1
   3  4.000      84.8  ULS          3,4              1.2  ULS          1
   4  4.000      84.8  ULS          3,4              1.2  ULS          1
   4  4.400L     96.8  ULS          3,4              6.1  ULS          1
   4  4.400R     96.8  ULS          3,4              6.1  ULS          1
   4  5.274      87.2  ULS          3,4             13.7  ULS          1
   4  7.000      56.1  ULS          3,4             16.7  ULS          1
   5  7.000      56.1  ULS          3,4             16.7  ULS          1
   5  9.000       0.0  ULS          none             0.0  ULS          none

Deflection (mm), positive where the beam moves down
span   x (m)  highest  combination  loaded spans  lowest  combination  loaded spans
   1  0.000       3.5  SLS          1              -17.8  SLS          3,4
   1  0.500       2.4  SLS          1              -13.4  SLS          3,4
   2  0.500       2.4  SLS          1              -13.4  SLS          3,4
   2  2.000       0.0  SLS          none             0.0  SLS          none
   3  2.000       0.0  SLS          none             0.0  SLS          none
   3  2.270       2.4  SLS          3,4             -0.1  SLS          1
   3  4.000      14.8  SLS          3,4              1.4  SLS          1
   4  4.000      14.8  SLS          3,4              1.4  SLS          1
   4  4.400L     16.2  SLS          3,4              1.8  SLS          1
   4  4.400R     16.2  SLS          3,4              1.8  SLS          1
   4  5.274      17.4  SLS          3,4              2.5  SLS          1
   4  7.000      13.4  SLS          3,4              2.7  SLS          1
   5  7.000      13.4  SLS          3,4              2.7  SLS          1
   5  9.000       0.0  SLS          none             0.0  SLS          none

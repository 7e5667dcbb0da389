Combinations
name   dead   live  use
ULS   0.000  1.500  strength
Q     0.000  1.000  service

Peaks among the points listed below
                          value  span   x (m)  combination  loaded spans
Shear (kN)       highest     45     1  0.000   ULS          1
Shear (kN)       lowest       0     1  0.000   ULS          none
Moment (kNm)     highest      0     1  0.000   ULS          none
Moment (kNm)     lowest     -90     1  0.000   ULS          1
Deflection (mm)  highest     16     1  2.000   Q            1
Deflection (mm)  lowest       0     1  0.000   Q            none

Deflection limits (mm)
spans  combination  limit       allowed  worst  x (m)  loaded spans   used  result
1      Q            span/250         16     16  2.000  1             1.000  ok
1      Q            15.9999 mm       16     16  2.000  1             1.001  FAILS
To meet all limits, multiply every EI by 1.001.

Support forces (kN), positive upward
support  type   highest  combination  loaded spans  lowest  combination  loaded spans
      1  fixed       45  ULS          1                  0  ULS          none

Support moments (kNm), positive counterclockwise
support  type   highest  combination  loaded spans  lowest  combination  loaded spans
      1  fixed       90  ULS          1                  0  ULS          none

Balance of the unfactored support forces (kN)
            dead  live on every span
support 1      0                  30
total load     0                  30
Before rounding, forces and moments balance exactly under every arrangement of live load.

Shear (kN), positive where the forces to the left push up
span   x (m)  highest  combination  loaded spans  lowest  combination  loaded spans
   1  0.000        45  ULS          1                  0  ULS          none
   1  2.000        45  ULS          1                  0  ULS          none

Moment (kNm), positive where the beam sags
span   x (m)  highest  combination  loaded spans  lowest  combination  loaded spans
   1  0.000         0  ULS          none             -90  ULS          1
   1  2.000         0  ULS          none               0  ULS          none

Deflection (mm), positive where the beam moves down
span   x (m)  highest  combination  loaded spans  lowest  combination  loaded spans
   1  0.000         0  Q            none               0  Q            none
   1  2.000        16  Q            1                  0  Q            none

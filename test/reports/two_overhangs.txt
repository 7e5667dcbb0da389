Combinations
name   dead   live  use
U     1.000  2.000  strength
Q     0.000  1.000  service
Warning: deflections leave out the dead load.

Peaks among the points listed below
                            value  span   x (m)  combination  loaded spans
Shear (kN)       highest   22.000     2  2.000   U            2
Shear (kN)       lowest   -24.000     1  0.000   U            1
Moment (kNm)     highest    0.000     1  0.000   U            none
Moment (kNm)     lowest   -48.000     1  2.000   U            1
Deflection (mm)  highest    5.000     2  5.000   Q            2
Deflection (mm)  lowest     0.000     1  0.000   Q            none

Deflection limits (mm)
spans  combination  limit      allowed  worst  x (m)  loaded spans   used  result
1      Q            span/1000    4.000  4.000  0.000  1             1.000  ok
1      Q            span/1000    4.000  4.000  0.000  1             1.000  ok
2      Q            span/1000    6.000  5.000  5.000  2             0.834  ok
2      Q            span/1000    6.000  5.000  5.000  2             0.834  ok
All limits are met.

Support forces (kN), positive upward
support  type   highest  combination  loaded spans  lowest  combination  loaded spans
      2  fixed   53.000  U            1,2           19.000  U            none

Support moments (kNm), positive counterclockwise
support  type   highest  combination  loaded spans   lowest  combination  loaded spans
      2  fixed   48.000  U            2             -30.000  U            1

Balance of the unfactored support forces (kN)
              dead  live on every span
support 2   19.000              17.000
total load  19.000              17.000
Before rounding, forces and moments balance exactly under every arrangement of live load.

Shear (kN), positive where the forces to the left push up
span   x (m)  highest  combination  loaded spans   lowest  combination  loaded spans
   1  0.000     0.000  U            none          -24.000  U            1
   1  2.000     0.000  U            none          -24.000  U            1
   2  2.000    22.000  U            2              12.000  U            none
   2  5.000    10.000  U            2               0.000  U            none

Moment (kNm), positive where the beam sags
span   x (m)  highest  combination  loaded spans   lowest  combination  loaded spans
   1  0.000     0.000  U            none            0.000  U            none
   1  2.000     0.000  U            none          -48.000  U            1
   2  2.000   -18.000  U            none          -48.000  U            2
   2  5.000     0.000  U            none            0.000  U            none

Deflection (mm), positive where the beam moves down
span   x (m)  highest  combination  loaded spans  lowest  combination  loaded spans
   1  0.000     4.000  Q            1              0.000  Q            none
   1  2.000     0.000  Q            none           0.000  Q            none
   2  2.000     0.000  Q            none           0.000  Q            none
   2  5.000     5.000  Q            2              0.000  Q            none

Combinations
name   dead   live
U     0.000  1.000
Warning: upward and downward live loads only act together on these spans: 1

Peaks among the points listed below
                          value  span   x (m)  combination  loaded spans
Shear (kN)       highest  0.000     1  0.000   U            none
Shear (kN)       lowest   0.000     1  0.000   U            none
Moment (kNm)     highest  0.000     1  0.000   U            none
Moment (kNm)     lowest   0.000     1  0.000   U            none
Deflection (mm)  highest  0.000     1  0.000   U            none
Deflection (mm)  lowest   0.000     1  0.000   U            none

Support forces (kN), positive upward
support  type    highest  combination  loaded spans  lowest  combination  loaded spans
      1  pin       0.000  U            none           0.000  U            none
      2  roller    0.000  U            none           0.000  U            none

Balance of the unfactored support forces (kN)
             dead  live on every span
support 1   0.000               0.000
support 2   0.000               0.000
total load  0.000               0.000
Before rounding, forces and moments balance exactly under every arrangement of live load.

Shear (kN), positive where the forces to the left push up
span   x (m)  highest  combination  loaded spans  lowest  combination  loaded spans
   1  0.000     0.000  U            none           0.000  U            none
   1  6.000     0.000  U            none           0.000  U            none

Moment (kNm), positive where the beam sags
span   x (m)  highest  combination  loaded spans  lowest  combination  loaded spans
   1  0.000     0.000  U            none           0.000  U            none
   1  6.000     0.000  U            none           0.000  U            none

Deflection (mm), positive where the beam moves down
span   x (m)  highest  combination  loaded spans  lowest  combination  loaded spans
   1  0.000     0.000  U            none           0.000  U            none
   1  6.000     0.000  U            none           0.000  U            none

Combinations
name     dead   live
first   0.000  1.000
second  2.000  1.000

Peaks among the points listed below
                            value  span   x (m)  combination  loaded spans
Shear (kN)       highest   40.000     1  0.000   first        1,2
Shear (kN)       lowest   -40.000     2  8.000   first        1,2
Moment (kNm)     highest   80.000     1  4.000   first        1,2
Moment (kNm)     lowest     0.000     1  0.000   first        none
Deflection (mm)  highest   12.698     1  4.000   first        1,2
Deflection (mm)  lowest     0.000     1  0.000   first        none

Support forces (kN), positive upward
support  type    highest  combination  loaded spans  lowest  combination  loaded spans
      1  roller   40.000  first        1,2            0.000  first        none
      3  roller   40.000  first        1,2            0.000  first        none

Balance of the unfactored support forces (kN)
             dead  live on every span
support 1   0.000              40.000
support 3   0.000              40.000
total load  0.000              80.000
Before rounding, forces and moments balance exactly under every arrangement of live load.

Shear (kN), positive where the forces to the left push up
span   x (m)  highest  combination  loaded spans   lowest  combination  loaded spans
   1  0.000    40.000  first        1,2             0.000  first        none
   1  4.000    10.000  first        2             -10.000  first        1
   2  4.000    10.000  first        2             -10.000  first        1
   2  8.000     0.000  first        none          -40.000  first        1,2

Moment (kNm), positive where the beam sags
span   x (m)  highest  combination  loaded spans  lowest  combination  loaded spans
   1  0.000     0.000  first        none           0.000  first        none
   1  4.000    80.000  first        1,2            0.000  first        none
   2  4.000    80.000  first        1,2            0.000  first        none
   2  8.000     0.000  first        none           0.000  first        none

Deflection (mm), positive where the beam moves down
span   x (m)  highest  combination  loaded spans  lowest  combination  loaded spans
   1  0.000     0.000  first        none           0.000  first        none
   1  4.000    12.698  first        1,2            0.000  first        none
   2  4.000    12.698  first        1,2            0.000  first        none
   2  8.000     0.000  first        none           0.000  first        none

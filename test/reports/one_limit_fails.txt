Combinations
name   dead   live  use
ULS   1.350  1.500  strength
SLS   1.000  1.000  service
Q     0.000  1.000  service

Peaks among the points listed below
                            value  span   x (m)  combination  loaded spans
Shear (kN)       highest   84.600     1  0.000   ULS          1
Shear (kN)       lowest   -84.600     1  6.000   ULS          1
Moment (kNm)     highest  126.900     1  3.000   ULS          1
Moment (kNm)     lowest     0.000     1  0.000   ULS          none
Deflection (mm)  highest    8.036     1  3.000   SLS          1
Deflection (mm)  lowest     0.000     1  0.000   SLS          none

Deflection limits (mm)
spans  combination  limit     allowed  worst  x (m)  loaded spans   used  result
1      SLS          span/250   24.000  8.036  3.000  1             0.335  ok
1      Q            3 mm        3.000  3.214  3.000  1             1.072  FAILS
To meet all limits, multiply every EI by 1.072.

Support forces (kN), positive upward
support  type    highest  combination  loaded spans  lowest  combination  loaded spans
      1  pin      84.600  ULS          1             48.600  ULS          none
      2  roller   84.600  ULS          1             48.600  ULS          none

Balance of the unfactored support forces (kN)
              dead  live on every span
support 1   36.000              24.000
support 2   36.000              24.000
total load  72.000              48.000
Before rounding, forces and moments balance exactly under every arrangement of live load.

Shear (kN), positive where the forces to the left push up
span   x (m)  highest  combination  loaded spans   lowest  combination  loaded spans
   1  0.000    84.600  ULS          1              48.600  ULS          none
   1  3.000     0.000  ULS          none            0.000  ULS          none
   1  6.000   -48.600  ULS          none          -84.600  ULS          1

Moment (kNm), positive where the beam sags
span   x (m)  highest  combination  loaded spans  lowest  combination  loaded spans
   1  0.000     0.000  ULS          none           0.000  ULS          none
   1  3.000   126.900  ULS          1             72.900  ULS          none
   1  6.000     0.000  ULS          none           0.000  ULS          none

Deflection (mm), positive where the beam moves down
span   x (m)  highest  combination  loaded spans  lowest  combination  loaded spans
   1  0.000     0.000  SLS          none           0.000  SLS          none
   1  3.000     8.036  SLS          1              0.000  Q            none
   1  6.000     0.000  SLS          none           0.000  SLS          none

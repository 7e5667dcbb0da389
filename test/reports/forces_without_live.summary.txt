Combinations
name   dead   live  use
U     1.350  0.000  strength
S     1.000  1.000  service
Warning: shear, moment and support forces leave out the live load.

Peaks
                            value  span   x (m)  combination  loaded spans
Shear (kN)       highest   48.600     1  0.000   U            none
Shear (kN)       lowest   -48.600     1  6.000   U            none
Moment (kNm)     highest   72.900     1  3.000   U            none
Moment (kNm)     lowest     0.000     1  0.000   U            none
Deflection (mm)  highest    8.036     1  3.000   S            1
Deflection (mm)  lowest     0.000     1  0.000   S            none

Deflection limits (mm)
spans  combination  limit     allowed  worst  x (m)  loaded spans   used  result
1      S            span/250   24.000  8.036  3.000  1             0.335  ok
All limits are met.

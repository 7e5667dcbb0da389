Combinations
name   dead   live  use
U     1.500  1.500  strength
S     0.900  1.000  service
Q     0.000  1.000  service

Peaks
                             value  span   x (m)  combination  loaded spans
Shear (kN)       highest    54.000     2  4.000   U            2
Shear (kN)       lowest    -57.000     1  4.000   U            2
Moment (kNm)     highest    30.000     1  2.000   U            none
Moment (kNm)     lowest   -108.000     1  4.000   U            2
Deflection (mm)  highest     6.857     2  6.000   Q            2
Deflection (mm)  lowest     -1.760     1  2.309   Q            2

Deflection limits (mm)
spans  combination  limit     allowed   worst  x (m)  loaded spans   used  result
1      S            span/180   22.222  -1.080  2.520  2             0.049  ok
2      S            span/180   22.222   5.714  6.000  2             0.258  ok
All limits are met.

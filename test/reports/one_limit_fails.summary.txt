Combinations
name   dead   live  use
ULS   1.350  1.500  strength
SLS   1.000  1.000  service
Q     0.000  1.000  service

Peaks
                          value  span   x (m)  combination  loaded spans
Shear (kN)       highest   84.6     1  0.000   ULS          1
Shear (kN)       lowest   -84.6     1  6.000   ULS          1
Moment (kNm)     highest  126.9     1  3.000   ULS          1
Moment (kNm)     lowest     0.0     1  0.000   ULS          none
Deflection (mm)  highest    8.0     1  3.000   SLS          1
Deflection (mm)  lowest     0.0     1  0.000   SLS          none

Deflection limits (mm)
spans  combination  limit     allowed  worst  x (m)  loaded spans   used  result
1      SLS          span/250     24.0    8.0  3.000  1             0.335  ok
1      Q            3 mm          3.0    3.2  3.000  1             1.072  FAILS
To meet all limits, multiply every EI by 1.072.

Combinations
name     dead   live  use
ULS     1.350  1.500  strength
relief  1.000  1.500  strength
SLS     1.000  1.000  service
Q       0.000  1.000  service

Peaks
                             value  span    x (m)  combination  loaded spans
Shear (kN)       highest   145.723     2   6.000   ULS          1,2
Shear (kN)       lowest   -106.975     1   6.000   ULS          1,2
Moment (kNm)     highest   144.516     2  10.040   ULS          2
Moment (kNm)     lowest   -174.099     1   6.000   ULS          1,2
Deflection (mm)  highest    12.260     2   9.959   SLS          2
Deflection (mm)  lowest     -9.910     3  15.500   SLS          2

Deflection limits (mm)
spans  combination  limit     allowed   worst   x (m)  loaded spans   used  result
1      SLS          span/250   24.000  -1.782   4.467  2             0.075  ok
1      Q            span/360   16.667  -1.667   4.000  2             0.101  ok
2      SLS          span/250   30.000  12.260   9.959  2             0.409  ok
2      Q            span/360   20.833   7.030   9.891  2             0.338  ok
3      SLS          span/250   16.000  -9.910  15.500  2             0.620  ok
3      Q            span/360   11.111  -6.216  15.500  2             0.560  ok
All limits are met.

Combinations
name     dead   live
ULS     1.350  1.500
relief  1.000  1.500

Peaks
                             value  span    x (m)  combination  loaded spans
Shear (kN)       highest   145.723     2   6.000   ULS          1,2
Shear (kN)       lowest   -106.975     1   6.000   ULS          1,2
Moment (kNm)     highest   144.516     2  10.040   ULS          2
Moment (kNm)     lowest   -174.099     1   6.000   ULS          1,2
Deflection (mm)  highest    17.605     2   9.955   ULS          2
Deflection (mm)  lowest    -14.311     3  15.500   ULS          2

Combinations
name   dead   live
ULS   1.350  1.500

Peaks
                             value  span    x (m)  combination  loaded spans
Shear (kN)       highest   105.713     5  22.500   ULS          2,4,5,7,9,11
Shear (kN)       lowest   -106.517     5  29.500   ULS          1,3,5,6,8,10,12
Moment (kNm)     highest    79.809     5  25.985   ULS          1,3,..,11
Moment (kNm)     lowest   -120.997     5  29.500   ULS          1,3,5,6,8,10,12
Deflection (mm)  highest    10.198     5  25.989   ULS          1,3,..,11
Deflection (mm)  lowest     -1.596     7  38.582   ULS          2,4,..,12

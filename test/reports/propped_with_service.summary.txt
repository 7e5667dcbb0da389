Combinations
name   dead   live  use
ULS   1.350  1.500  strength
SLS   1.000  1.000  service

Peaks
                            value  span   x (m)  combination  loaded spans
Shear (kN)       highest   54.956     1  0.000   ULS          1
Shear (kN)       lowest   -17.044     1  5.000   ULS          1
Moment (kNm)     highest   26.897     1  1.844   ULS          1
Moment (kNm)     lowest   -58.782     1  0.000   ULS          1
Deflection (mm)  highest    1.849     1  2.654   SLS          1
Deflection (mm)  lowest     0.000     1  0.000   SLS          none

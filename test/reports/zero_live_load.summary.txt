Combinations
name   dead   live
U     1.350  0.000

Peaks
                            value  span   x (m)  combination  loaded spans
Shear (kN)       highest   48.600     1  0.000   U            none
Shear (kN)       lowest   -48.600     1  6.000   U            none
Moment (kNm)     highest   72.900     1  3.000   U            none
Moment (kNm)     lowest     0.000     1  0.000   U            none
Deflection (mm)  highest    6.509     1  3.000   U            none
Deflection (mm)  lowest     0.000     1  0.000   U            none

Combinations
name   dead   live  use
U     1.000  1.000  strength
G     1.000  0.000  service
Warning: deflections leave out the live load.

Peaks
                            value  span   x (m)  combination  loaded spans
Shear (kN)       highest   51.000     1  0.000   U            1
Shear (kN)       lowest   -51.000     1  6.000   U            1
Moment (kNm)     highest   76.500     1  3.000   U            1
Moment (kNm)     lowest     0.000     1  0.000   U            none
Deflection (mm)  highest    4.821     1  3.000   G            none
Deflection (mm)  lowest     0.000     1  0.000   G            none

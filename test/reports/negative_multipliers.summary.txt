Combinations
name    dead    live  use
U      1.000  -0.500  strength
S     -1.000   1.000  service
Warning: deflections apply only if these supports can pull down: 1,2

Peaks
                            value  span   x (m)  combination  loaded spans
Shear (kN)       highest   36.000     1  0.000   U            none
Shear (kN)       lowest   -36.000     1  6.000   U            none
Moment (kNm)     highest   54.000     1  3.000   U            none
Moment (kNm)     lowest     0.000     1  0.000   U            none
Deflection (mm)  highest    0.000     1  0.000   S            none
Deflection (mm)  lowest    -4.821     1  3.000   S            none

Deflection limits (mm)
spans  combination  limit  allowed   worst  x (m)  loaded spans   used  result
1      S            5 mm     5.000  -4.821  3.000  none          0.965  ok
All limits are met.

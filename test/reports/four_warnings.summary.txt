Combinations
name   dead   live  use
U     0.000  1.500  strength
G     1.000  0.000  service
Warning: shear, moment and support forces leave out the dead load.
Warning: deflections leave out the live load.
Warning: upward and downward live loads only act together on these spans: 2
Warning: deflections apply only if these supports can pull down: 3

Peaks
                            value  span    x (m)  combination  loaded spans
Shear (kN)       highest   17.521     3   7.000   U            2,3
Shear (kN)       lowest   -12.917     3  12.000   U            3
Moment (kNm)     highest   13.903     3   9.847   U            3
Moment (kNm)     lowest   -12.604     2   7.000   U            2,3
Deflection (mm)  highest   25.850     1   0.000   G            none
Deflection (mm)  lowest    -3.632     2   4.558   G            none

Deflection limits (mm)
spans  combination  limit     allowed   worst  x (m)  loaded spans   used  result
1      G            span/250   24.000  25.850  0.000  none          1.078  FAILS
2      G            span/250   16.000  -3.632  4.558  none          0.227  ok
3      G            span/250   20.000   1.983  9.279  none          0.100  ok
To meet all limits, multiply every EI by 1.078.

Uplift: these results apply only if these supports can pull down: 2,4

Combinations
name     dead   live  use
ULS     1.350  1.500  strength
SLS     1.000  1.000  service
relief  1.000  1.500  strength
Q       0.000  1.000  service

Peaks among the points listed below
                             value  span    x (m)  combination  loaded spans
Shear (kN)       highest   123.818     2   6.000   ULS          1,2
Shear (kN)       lowest   -111.234     1   6.000   ULS          1,2
Moment (kNm)     highest   122.147     2  10.277   ULS          2
Moment (kNm)     lowest   -159.806     1   6.000   ULS          1,2
Deflection (mm)  highest    10.069     2  10.043   SLS          2
Deflection (mm)  lowest     -8.388     3  15.500   SLS          2

Deflection limits (mm)
spans  combination  limit     allowed   worst   x (m)  loaded spans   used  result
1      SLS          span/250   24.000   4.029   2.645  1,3           0.168  ok
1      Q            span/360   16.667   2.657   2.915  1,3           0.160  ok
2      SLS          span/250   30.000  10.069  10.043  2             0.336  ok
2      Q            span/360   20.833   5.259   9.988  2             0.253  ok
3      SLS          span/250   16.000  -8.388  15.500  2             0.525  ok
3      Q            span/360   11.111  -4.836  15.500  2             0.436  ok
All limits are met.

Support forces (kN), positive upward
support  type    highest  combination  loaded spans  lowest  combination  loaded spans
      1  pin      67.167  ULS          1,3           17.208  relief       2
      2  roller  235.052  ULS          1,2           91.863  relief       3
      3  roller  150.294  ULS          2,3           53.417  relief       1

Balance of the unfactored support forces (kN)
               dead  live on every span
support 1    25.021              17.051
support 2    98.363              63.842
support 3    56.617              47.107
total load  180.000             128.000
Before rounding, forces and moments balance exactly under every arrangement of live load.

Shear (kN), positive where the forces to the left push up
span    x (m)  highest  combination  loaded spans    lowest  combination  loaded spans
   1   0.000    67.167  ULS          1,3             17.208  relief       2
   1   2.382     1.242  relief       1,3            -12.623  ULS          2
   1   2.645    -5.070  relief       1,3            -16.883  ULS          2
   1   3.464   -15.158  relief       3              -39.719  ULS          1,2
   1   6.000   -45.590  relief       3             -111.234  ULS          1,2
   2   6.000   123.818  ULS          1,2             46.272  relief       3
   2   9.945    12.569  ULS          1,2             -1.068  relief       3
   2  10.043     9.805  ULS          1,2             -2.244  relief       3
   2  10.277     3.280  ULS          1               -5.126  relief       2,3
   2  13.500   -35.417  relief       1              -95.994  ULS          2,3
   3  13.500    54.300  ULS          3               18.000  relief       none
   3  15.500     0.000  ULS          none             0.000  ULS          none

Moment (kNm), positive where the beam sags
span    x (m)  highest  combination  loaded spans    lowest  combination  loaded spans
   1   0.000     0.000  ULS          none             0.000  ULS          none
   1   2.382    79.989  ULS          1,3              6.947  relief       2
   1   2.645    79.013  ULS          1,3              3.540  relief       2
   1   3.464    63.476  ULS          1,3            -12.386  relief       2
   1   6.000   -57.542  relief       3             -159.806  ULS          1,2
   2   6.000   -57.542  relief       3             -159.806  ULS          1,2
   2   9.945   120.591  ULS          2               20.248  relief       1,3
   2  10.043   121.374  ULS          2               20.399  relief       1,3
   2  10.277   122.147  ULS          2               20.295  relief       1,3
   2  13.500   -18.000  relief       none           -54.300  ULS          3
   3  13.500   -18.000  relief       none           -54.300  ULS          3
   3  15.500     0.000  ULS          none             0.000  ULS          none

Deflection (mm), positive where the beam moves down
span    x (m)  highest  combination  loaded spans  lowest  combination  loaded spans
   1   0.000     0.000  SLS          none           0.000  SLS          none
   1   2.382     3.983  SLS          1,3           -1.493  Q            2
   1   2.645     4.029  SLS          1,3           -1.586  Q            2
   1   3.464     3.609  SLS          1,3           -1.718  Q            2
   1   6.000     0.000  SLS          none           0.000  SLS          none
   2   6.000     0.000  SLS          none           0.000  SLS          none
   2   9.945    10.059  SLS          2             -2.555  Q            1,3
   2  10.043    10.069  SLS          2             -2.554  Q            1,3
   2  10.277    10.013  SLS          2             -2.535  Q            1,3
   2  13.500     0.000  SLS          none           0.000  SLS          none
   3  13.500     0.000  SLS          none           0.000  SLS          none
   3  15.500     3.479  Q            1,3           -8.388  SLS          2

Combinations
name     dead   live
ULS     1.350  1.500
relief  1.000  1.500

Peaks among the points listed below
                             value  span    x (m)  combination  loaded spans
Shear (kN)       highest   145.723     2   6.000   ULS          1,2
Shear (kN)       lowest   -106.975     1   6.000   ULS          1,2
Moment (kNm)     highest   144.516     2  10.040   ULS          2
Moment (kNm)     lowest   -174.099     1   6.000   ULS          1,2
Deflection (mm)  highest    17.605     2   9.955   ULS          2
Deflection (mm)  lowest    -14.311     3  15.500   ULS          2

Support forces (kN), positive upward
support  type    highest  combination  loaded spans  lowest  combination  loaded spans
      1  fixed    84.117  ULS          1,3           10.154  relief       2
      2  roller  252.698  ULS          1,2           85.714  relief       3
      3  roller  149.299  ULS          2,3           55.519  relief       1

Support moments (kNm), positive counterclockwise
support  type   highest  combination  loaded spans   lowest  combination  loaded spans
      1  fixed   83.633  ULS          1,3           -15.693  relief       2

Balance of the unfactored support forces (kN)
               dead  live on every span
support 1    29.848              16.086
support 2    92.834              80.169
support 3    57.319              46.746
total load  180.000             143.000
Before rounding, forces and moments balance exactly under every arrangement of live load.

Shear (kN), positive where the forces to the left push up
span    x (m)  highest  combination  loaded spans    lowest  combination  loaded spans
   1   0.000    84.117  ULS          1,3             10.154  relief       2
   1   2.983     2.078  relief       1,3            -27.724  ULS          2
   1   3.000     1.670  relief       1,3            -28.000  ULS          2
   1   4.433   -21.151  relief       3              -62.785  ULS          1,2
   1   6.000   -39.955  relief       3             -106.975  ULS          1,2
   2   6.000   145.723  ULS          1,2             45.759  relief       3
   2   6.163   141.127  ULS          1,2             43.803  relief       3
   2   8.500L   75.223  ULS          1,2             15.759  relief       3
   2   8.500R   45.223  ULS          1,2             15.759  relief       3
   2   9.750     9.973  ULS          1,2              0.759  relief       3
   2   9.955     6.149  ULS          1               -3.657  relief       2,3
   2  10.040     4.772  ULS          1               -5.697  relief       2,3
   2  13.500   -37.519  relief       1             -102.499  ULS          2,3
   3  13.500    46.800  ULS          3               18.000  relief       none
   3  14.000    40.725  ULS          3               13.500  relief       none
   3  14.500    27.150  ULS          3                9.000  relief       none
   3  15.500     0.000  ULS          none             0.000  ULS          none

Moment (kNm), positive where the beam sags
span    x (m)  highest  combination  loaded spans    lowest  combination  loaded spans
   1   0.000    15.693  relief       2              -83.633  ULS          1,3
   1   2.983    41.821  ULS          1,3             -7.409  relief       2
   1   3.000    41.817  ULS          1,3             -7.846  relief       2
   1   4.433    15.421  relief       1,3            -60.456  ULS          2
   1   6.000   -51.820  relief       3             -174.099  ULS          1,2
   2   6.000   -51.820  relief       3             -174.099  ULS          1,2
   2   6.163   -44.521  relief       3             -150.720  ULS          1,2
   2   8.500L  111.084  ULS          2               16.078  relief       1,3
   2   8.500R  111.084  ULS          2               16.078  relief       1,3
   2   9.750   143.332  ULS          2               28.652  relief       1,3
   2   9.955   144.415  ULS          2               28.925  relief       1,3
   2  10.040   144.516  ULS          2               28.890  relief       1,3
   2  13.500   -18.000  relief       none           -52.425  ULS          3
   3  13.500   -18.000  relief       none           -52.425  ULS          3
   3  14.000   -10.125  relief       none           -30.544  ULS          3
   3  14.500    -4.500  relief       none           -13.575  ULS          3
   3  15.500     0.000  ULS          none             0.000  ULS          none

Deflection (mm), positive where the beam moves down
span    x (m)  highest  combination  loaded spans   lowest  combination  loaded spans
   1   0.000     0.000  ULS          none            0.000  ULS          none
   1   2.983     2.214  ULS          1,3            -1.789  relief       2
   1   3.000     2.214  ULS          1,3            -1.805  relief       2
   1   4.433     1.353  relief       1,3            -2.646  ULS          2
   1   6.000     0.000  ULS          none            0.000  ULS          none
   2   6.000     0.000  ULS          none            0.000  ULS          none
   2   6.163     0.700  ULS          2              -0.019  relief       1,3
   2   8.500L   14.118  ULS          2               1.780  relief       1,3
   2   8.500R   14.118  ULS          2               1.780  relief       1,3
   2   9.750    17.533  ULS          2               2.442  relief       1,3
   2   9.955    17.605  ULS          2               2.457  relief       1,3
   2  10.040    17.593  ULS          2               2.455  relief       1,3
   2  13.500     0.000  ULS          none            0.000  ULS          none
   3  13.500     0.000  ULS          none            0.000  ULS          none
   3  14.000    -0.002  relief       1,3            -3.695  ULS          2
   3  14.500     0.225  relief       1,3            -7.274  ULS          2
   3  15.500     0.915  relief       1,3           -14.311  ULS          2

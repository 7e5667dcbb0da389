Combinations
name     dead   live
ULS     1.350  1.500
relief  1.000  1.500

Peaks among the points listed below
                           value  span   x (m)  combination  loaded spans
Shear (kN)       highest   122.6     2  6.000   ULS          1,2
Shear (kN)       lowest   -122.6     1  6.000   ULS          1,2
Moment (kNm)     highest   110.0     1  2.594   ULS          1
Moment (kNm)     lowest   -147.2     1  6.000   ULS          1,2
Deflection (mm)  highest     8.9     1  2.816   ULS          1
Deflection (mm)  lowest     -3.4     1  3.579   relief       2

Support forces (kN), positive upward
support  type    highest  combination  loaded spans  lowest  combination  loaded spans
      1  pin        84.8  ULS          1               -6.8  relief       2
      2  roller    245.3  ULS          1,2             15.0  relief       none
      3  roller     84.8  ULS          2               -6.8  relief       1
Uplift: these results apply only if these supports can pull down: 1,3

Balance of the unfactored support forces (kN)
            dead  live on every span
support 1    4.5                45.0
support 2   15.0               150.0
support 3    4.5                45.0
total load  24.0               240.0
Before rounding, forces and moments balance exactly under every arrangement of live load.

Shear (kN), positive where the forces to the left push up
span    x (m)  highest  combination  loaded spans  lowest  combination  loaded spans
   1   0.000      84.8  ULS          1               -6.8  relief       2
   1   2.594       0.2  relief       1              -12.2  ULS          2
   1   2.816      -1.1  relief       none           -18.5  ULS          1,2
   1   3.000      -1.5  relief       none           -24.5  ULS          1,2
   1   3.579      -2.7  relief       none           -43.5  ULS          1,2
   1   6.000      -7.5  relief       none          -122.6  ULS          1,2
   2   6.000     122.6  ULS          1,2              7.5  relief       none
   2   8.421      43.5  ULS          1,2              2.7  relief       none
   2   9.000      24.5  ULS          1,2              1.5  relief       none
   2   9.184      18.5  ULS          1,2              1.1  relief       none
   2   9.406      12.2  ULS          1               -0.2  relief       2
   2  12.000       6.8  relief       1              -84.8  ULS          2

Moment (kNm), positive where the beam sags
span    x (m)  highest  combination  loaded spans  lowest  combination  loaded spans
   1   0.000       0.0  ULS          none             0.0  ULS          none
   1   2.594     110.0  ULS          1              -24.2  relief       2
   1   2.816     109.2  ULS          1              -26.9  relief       2
   1   3.000     107.3  ULS          1              -29.3  relief       2
   1   3.579      94.2  ULS          1              -37.0  relief       2
   1   6.000      -9.0  relief       none          -147.2  ULS          1,2
   2   6.000      -9.0  relief       none          -147.2  ULS          1,2
   2   8.421      94.2  ULS          2              -37.0  relief       1
   2   9.000     107.3  ULS          2              -29.3  relief       1
   2   9.184     109.2  ULS          2              -26.9  relief       1
   2   9.406     110.0  ULS          2              -24.2  relief       1
   2  12.000       0.0  ULS          none             0.0  ULS          none

Deflection (mm), positive where the beam moves down
span    x (m)  highest  combination  loaded spans  lowest  combination  loaded spans
   1   0.000       0.0  ULS          none             0.0  ULS          none
   1   2.594       8.9  ULS          1               -3.1  relief       2
   1   2.816       8.9  ULS          1               -3.2  relief       2
   1   3.000       8.9  ULS          1               -3.3  relief       2
   1   3.579       8.2  ULS          1               -3.4  relief       2
   1   6.000       0.0  ULS          none             0.0  ULS          none
   2   6.000       0.0  ULS          none             0.0  ULS          none
   2   8.421       8.2  ULS          2               -3.4  relief       1
   2   9.000       8.9  ULS          2               -3.3  relief       1
   2   9.184       8.9  ULS          2               -3.2  relief       1
   2   9.406       8.9  ULS          2               -3.1  relief       1
   2  12.000       0.0  ULS          none             0.0  ULS          none

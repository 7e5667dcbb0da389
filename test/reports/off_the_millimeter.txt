Combinations
name   dead   live
down  1.000  0.000
up    0.200  1.500

Peaks among the points listed below
                            value  span   x (m)  combination  loaded spans
Shear (kN)       highest   30.002     1  0.000   down         none
Shear (kN)       lowest   -29.998     2  3.500R  down         none
Moment (kNm)     highest   75.024     2  3.500L  down         none
Moment (kNm)     lowest   -16.001     2  4.667   up           2
Deflection (mm)  highest   28.829     2  3.000   down         none
Deflection (mm)  lowest    -3.056     2  4.021   up           2

Support forces (kN), positive upward
support  type    highest  combination  loaded spans   lowest  combination  loaded spans
      1  pin      30.002  down         none            0.001  up           2
      3  roller   29.998  down         none          -24.001  up           2
Uplift: these results apply only if these supports can pull down: 3

Balance of the unfactored support forces (kN)
              dead  live on every span
support 1   30.002              -4.000
support 3   29.998             -20.000
total load  60.000             -24.000
Before rounding, forces and moments balance exactly under every arrangement of live load.

Shear (kN), positive where the forces to the left push up
span   x (m)  highest  combination  loaded spans   lowest  combination  loaded spans
   1  0.000    30.002  down         none            0.001  up           2
   1  2.001    30.002  down         none            0.001  up           2
   2  2.001    30.002  down         none            0.001  up           2
   2  2.501L   30.002  down         none            0.001  up           2
   2  2.501R    0.002  down         none           -5.999  up           2
   2  3.000     0.002  down         none           -5.999  up           2
   2  3.500L    0.002  down         none           -5.999  up           2
   2  3.500R   -6.000  up           none          -29.998  down         none
   2  4.001    -6.000  up           none          -29.998  down         none
   2  4.021    -6.000  up           none          -29.998  down         none
   2  4.667    -0.002  up           2             -29.998  down         none
   2  6.001    24.001  up           2             -29.998  down         none

Moment (kNm), positive where the beam sags
span   x (m)  highest  combination  loaded spans   lowest  combination  loaded spans
   1  0.000     0.000  down         none            0.000  down         none
   1  2.001    60.020  down         none            0.002  up           2
   2  2.001    60.020  down         none            0.002  up           2
   2  2.501L   75.021  down         none            0.003  up           2
   2  2.501R   75.021  down         none            0.003  up           2
   2  3.000    75.022  down         none           -2.994  up           2
   2  3.500L   75.024  down         none           -5.991  up           2
   2  3.500R   75.024  down         none           -5.991  up           2
   2  4.001    59.995  down         none          -12.002  up           2
   2  4.021    59.380  down         none          -12.244  up           2
   2  4.667    40.002  down         none          -16.001  up           2
   2  6.001     0.000  down         none            0.000  down         none

Deflection (mm), positive where the beam moves down
span   x (m)  highest  combination  loaded spans  lowest  combination  loaded spans
   1  0.000     0.000  down         none           0.000  down         none
   1  2.001    24.733  down         none          -1.722  up           2
   2  2.001    24.733  down         none          -1.722  up           2
   2  2.501L   27.788  down         none          -2.153  up           2
   2  2.501R   27.788  down         none          -2.153  up           2
   2  3.000    28.829  down         none          -2.569  up           2
   2  3.500L   27.790  down         none          -2.902  up           2
   2  3.500R   27.790  down         none          -2.902  up           2
   2  4.001    24.728  down         none          -3.056  up           2
   2  4.021    24.565  down         none          -3.056  up           2
   2  4.667    18.134  down         none          -2.729  up           2
   2  6.001     0.000  down         none           0.000  down         none

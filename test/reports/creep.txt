Combinations
name    dead   live  use
creep  3.000  1.600  service
ULS    1.350  1.500  strength

Peaks among the points listed below
                            value  span   x (m)  combination  loaded spans
Shear (kN)       highest   59.766     2  5.000   ULS          1,2
Shear (kN)       lowest   -68.063     1  5.000   ULS          1,2
Moment (kNm)     highest   47.099     1  2.046   ULS          1
Moment (kNm)     lowest   -59.063     1  5.000   ULS          1,2
Deflection (mm)  highest    8.786     1  2.245   creep        1
Deflection (mm)  lowest    -0.709     2  5.683   creep        1

Support forces (kN), positive upward
support  type    highest  combination  loaded spans  lowest  combination  loaded spans
      1  pin      46.038  ULS          1             25.063  ULS          2
      2  roller  127.828  ULS          1,2           76.697  ULS          none
      3  roller   34.141  ULS          2             14.234  ULS          1

Balance of the unfactored support forces (kN)
              dead  live on every span
support 1   19.750              11.850
support 2   56.813              34.088
support 3   13.438               8.063
total load  90.000              54.000
Before rounding, forces and moments balance exactly under every arrangement of live load.

Shear (kN), positive where the forces to the left push up
span   x (m)  highest  combination  loaded spans   lowest  combination  loaded spans
   1  0.000    46.038  ULS          1              25.063  ULS          2
   1  2.046     0.003  ULS          1              -2.559  ULS          2
   1  2.245    -3.645  ULS          none           -6.075  ULS          1,2
   1  5.000   -40.838  ULS          none          -68.063  ULS          1,2
   2  5.000    59.766  ULS          1,2            35.859  ULS          none
   2  5.683    44.398  ULS          1,2            26.639  ULS          none
   2  7.376     7.690  ULS          1               2.399  ULS          2
   2  7.483     6.245  ULS          1              -0.008  ULS          2
   2  9.000   -14.234  ULS          1             -34.141  ULS          2

Moment (kNm), positive where the beam sags
span   x (m)  highest  combination  loaded spans   lowest  combination  loaded spans
   1  0.000     0.000  ULS          none            0.000  ULS          none
   1  2.046    47.099  ULS          1              23.022  ULS          2
   1  2.245    46.654  ULS          1              22.245  ULS          2
   1  5.000   -35.438  ULS          none          -59.063  ULS          1,2
   2  5.000   -35.438  ULS          none          -59.063  ULS          1,2
   2  5.683   -10.534  ULS          2             -27.051  ULS          1
   2  7.376    25.774  ULS          2               5.314  ULS          1
   2  7.483    25.902  ULS          2               6.060  ULS          1
   2  9.000     0.000  ULS          none            0.000  ULS          none

Deflection (mm), positive where the beam moves down
span   x (m)  highest  combination  loaded spans  lowest  combination  loaded spans
   1  0.000     0.000  creep        none           0.000  creep        none
   1  2.046     8.707  creep        1              5.532  creep        2
   1  2.245     8.786  creep        1              5.536  creep        2
   1  5.000     0.000  creep        none           0.000  creep        none
   2  5.000     0.000  creep        none           0.000  creep        none
   2  5.683     0.400  creep        2             -0.709  creep        1
   2  7.376     2.376  creep        2              0.475  creep        1
   2  7.483     2.364  creep        2              0.523  creep        1
   2  9.000     0.000  creep        none           0.000  creep        none

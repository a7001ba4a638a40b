# Each group crowds its two neighbors, all the way around the rings, and has the most twists allowed.
skeleton
  H    1.24   2.49   0.00
  H    3.37   1.25   0.00
  H    3.37  -1.25   0.00
  H    1.24  -2.49   0.00
  H   -1.24  -2.49   0.00
  H   -3.37  -1.25   0.00
  H   -3.37   1.25   0.00
  H   -1.24   2.49   0.00
  C    1.24   1.40   0.00
  C    2.42   0.71   0.00
  C    2.42  -0.71   0.00
  C    1.24  -1.40   0.00
  C   -1.24  -1.40   0.00
  C   -2.42  -0.71   0.00
  C   -2.42   0.71   0.00
  C   -1.24   1.40   0.00
  C    0.00   0.71   0.00
  C    0.00  -0.71   0.00

site 1 replaces 1
site 2 replaces 2
site 3 replaces 3
site 4 replaces 4
site 5 replaces 5
site 6 replaces 6
site 7 replaces 7
site 8 replaces 8
swap (1 4)(2 3)(5 8)(6 7)
swap (1 8)(2 7)(3 6)(4 5)
twists 36

group OH
  X    0.00   0.00   0.00
  O    0.00   0.00   1.36
  H    0.92   0.00   1.68

group Et
  X    0.00   0.00   0.00
  C    0.00   0.00   1.52
  C    1.44   0.00   2.04
  H    1.43   0.00   3.13
  H    1.96   0.89   1.69
  H    1.96  -0.89   1.69
  H   -0.52   0.89   1.87
  H   -0.52  -0.89   1.87

group NO2
  X    0.00   0.00   0.00
  N    0.00   0.00   1.47
  O    1.09   0.00   2.04
  O   -1.09   0.00   2.04

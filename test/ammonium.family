# A bent, charged skeleton with no symmetry, and sites on O, N and C, out of their atoms' order.
skeleton charge 1
  Cl -0.6122 -0.8410 -1.4567
  C   0.0000  0.0000  0.0000
  C   1.5200  0.0000  0.0000
  O  -0.4357  1.3410  0.0000
  N   2.0084  0.8135  1.1618
  H  -0.3728 -0.5121  0.8870
  H   1.8928 -1.0204  0.0893
  H   1.8928  0.4329 -0.9283
  H  -1.4057  1.3410  0.0000
  H   1.5348  1.7281  1.1753
  H   1.8100  0.3213  2.0446
  H   3.0243  0.9642  1.0840
site amino replaces 10
site chloro replaces 1
site hydroxy replaces 9
site other_amino replaces 12
twists 6
clearance 0.87  # The amino H is then far enough from the O only because it is polar.

group H
  X  0 0 0
  H  0 0 1.01
group R
  X  0     0     0
  C  1.50  0     0
  H  1.86  1.03  0
  F  1.96 -0.65  1.13
  Cl 2.09 -0.84 -1.45
group COO charge -1
  X  0    0 0
  C  0    0 1.50
  O  1.12 0 2.07
  O -1.12 0 2.07
group NH3 charge 1
  X  0     0    0
  N  0     0    1.47
  H  0.97  0    1.82
  H -0.48  0.84 1.82
  H -0.48 -0.84 1.82

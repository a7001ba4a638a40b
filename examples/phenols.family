# The dichlorophenols that have at most one chlorine beside the hydroxyl.

skeleton
  C  1.395  0     0
  C  0.698  1.208 0
  C -0.698  1.208 0
  C -1.395  0     0
  C -0.698 -1.208 0
  C  0.698 -1.208 0
  H  2.48   0     0
  H  1.24   2.148 0
  H -1.24   2.148 0
  H -2.48   0     0
  H -1.24  -2.148 0
  H  1.24  -2.148 0

site 1 replaces 7 takes OH
site 2 replaces 8
site 3 replaces 9
site 4 replaces 10
site 5 replaces 11
site 6 replaces 12

swap (1 2 3 4 5 6)
swap (2 6)(3 5)

count 1 to 1 of OH
count 2 to 2 of Cl
count 1 to 2 of H at (2 6)

group H
  X  0     0 0
  H  0     0 1.085

group OH
  X  0     0 0
  O  0     0 1.36
  H  0.917 0 1.676

group Cl
  X  0     0 0
  Cl 0     0 1.74

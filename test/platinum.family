# Two bridged platinums. Only the N is near enough to one to count as a bond, so the second has no
# neighbor to set its twists' zero, and the bridges get no quarter off against any group.
skeleton charge -1
  Cl  0     1.63 0
  Cl  0    -1.63 0
  Pt -1.70  0    0
  Pt  1.70  0    0
  Cl -3.33  1.63 0
  Cl  3.33  1.63 0
  Br  3.43 -1.73 0
  N  -3.15 -1.45 0
  H  -4.06 -1.01 0
  H  -3.06 -2.03 0.83
  H  -3.06 -2.03 -0.83
site a replaces 5
site b replaces 6
site c replaces 7
site ammine replaces 9
twists 6
clearance 0.85

group H
  X  0 0 0
  H  0 0 1.01
group Cl
  X  0 0 0
  Cl 0 0 2.31
group NH3 charge 1
  X  0     0    0
  N  0     0    2.05
  H  0.96  0    2.39
  H -0.48  0.83 2.39
  H -0.48 -0.83 2.39
group R
  X  0     0     0
  C  2.05  0     0
  H  2.41  1.03  0
  F  2.51 -0.65  1.13
  Cl 2.64 -0.84 -1.45

# Two rotations make all twelve of a tetrahedron's, and leave mirror images distinct.
skeleton
  1  0.629  0.629  0.629
  1 -0.629 -0.629  0.629
  1 -0.629  0.629 -0.629
  1  0.629 -0.629 -0.629
  6  0      0      0
site a replaces 1
site b replaces 2
site c replaces 3
site d replaces 4
swap (a b c)
swap (b c d)
twists 5
clearance 0.8

group H
  X  0 0 0
  1  0 0 1.09
group F
  X  0 0 0
  9  0 0 1.36
group Br
  X  0 0 0
  35 0 0 1.94
group CN
  X  0 0 0
  6  0 0 1.46
  7  0 0 2.62
group SH
  X  0    0 0
  16 0    0 1.82
  1  1.33 0 1.98
group radical  # It has an odd electron.
  X  0 0 0
  8  0 0 1.38
group CCl3
  X   0     0    0
  6   0     0    1.54
  17  1.67  0    2.13
  17 -0.83  1.44 2.13
  17 -0.83 -1.44 2.13

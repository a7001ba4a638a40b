# A pyramid with three sites on N. It has chiral groups, so only its rotation is declared.
skeleton
  N  0       0       0
  H  0.9377  0      -0.3816
  H -0.4689  0.8121 -0.3816
  H -0.4689 -0.8121 -0.3816
site a replaces 2
site b replaces 3
site c replaces 4
swap (a b c)
clearance 0.88

group H
  X  0 0 0
  H  0 0 1.01
group R  # Its bonded atom isn't its first.
  H  1.86  1.03  0
  C  1.50  0     0
  X  0     0     0
  F  1.96 -0.65  1.13
  Cl 2.09 -0.84 -1.45
group S
  H  1.86  1.03  0
  C  1.50  0     0
  X  0     0     0
  F  1.96 -0.65 -1.13
  Cl 2.09 -0.84  1.45
group O charge -1
  X  0 0 0
  O  0 0 1.35
group OH
  X  0    0 0
  O  0    0 1.44
  H  0.94 0 1.66
group I
  X  0 0 0
  I  0 0 2.05
group H2 charge 1  # Both are on the site's N.
  X  0     0  0
  H  0     0  1.01
  H  0.962 0 -0.34

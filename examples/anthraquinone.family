# Anthraquinone dyes, such as alizarin (1,2-dihydroxy) and quinizarin (1,4-dihydroxy).
# The geometries are idealized, and in angstroms.

skeleton
  C    2.4850   1.3960   0.0000  # 1
  C    3.6900   0.6990   0.0000  # 2
  C    3.6900  -0.6990   0.0000  # 3
  C    2.4850  -1.3960   0.0000  # 4
  C   -2.4850  -1.3960   0.0000  # 5
  C   -3.6900  -0.6990   0.0000  # 6
  C   -3.6900   0.6990   0.0000  # 7
  C   -2.4850   1.3960   0.0000  # 8
  C    0.0000   1.4750   0.0000  # 9
  C    0.0000  -1.4750   0.0000  # 10
  H    2.4650   2.4800   0.0000  # 11
  H    4.6310   1.2410   0.0000  # 12
  H    4.6310  -1.2410   0.0000  # 13
  H    2.4650  -2.4800   0.0000  # 14
  H   -2.4650  -2.4800   0.0000  # 15
  H   -4.6310  -1.2410   0.0000  # 16
  H   -4.6310   1.2410   0.0000  # 17
  H   -2.4650   2.4800   0.0000  # 18
  O    0.0000   2.7000   0.0000  # 19
  O    0.0000  -2.7000   0.0000  # 20
  C    1.2750   0.7040   0.0000  # 21
  C    1.2750  -0.7040   0.0000  # 22
  C   -1.2750  -0.7040   0.0000  # 23
  C   -1.2750   0.7040   0.0000  # 24

site 1 replaces 11
site 2 replaces 12
site 3 replaces 13
site 4 replaces 14
site 5 replaces 15
site 6 replaces 16
site 7 replaces 17
site 8 replaces 18

# Two mirrors. The rotation that they make together is found for you.
swap (1 4)(2 3)(5 8)(6 7)
swap (1 8)(2 7)(3 6)(4 5)

# In each group, X marks where the skeleton's atom would be.
group H
  X    0.0000   0.0000   0.0000
  H    0.0000   0.0000   1.0850

group OH
  X    0.0000   0.0000   0.0000
  O    0.0000   0.0000   1.3600
  H    0.9172   0.0000   1.6758

group NO2
  X    0.0000   0.0000   0.0000
  N    0.0000   0.0000   1.4700
  O    1.0866   0.0000   2.0356
  O   -1.0866   0.0000   2.0356

# Anthraquinones with up to two of 16 substituents: 7,297 of seven billion arrangements.
skeleton
  C 2.485 1.396 0
  C 3.69 0.699 0
  C 3.69 -0.699 0
  C 2.485 -1.396 0
  C -2.485 -1.396 0
  C -3.69 -0.699 0
  C -3.69 0.699 0
  C -2.485 1.396 0
  C 0 1.475 0
  C 0 -1.475 0
  C 1.275 0.704 0
  C 1.275 -0.704 0
  C -1.275 -0.704 0
  C -1.275 0.704 0
  O 0 2.7 0
  O 0 -2.7 0
  H 2.465 2.48 0
  H 4.631 1.241 0
  H 4.631 -1.241 0
  H 2.465 -2.48 0
  H -2.465 -2.48 0
  H -4.631 -1.241 0
  H -4.631 1.241 0
  H -2.465 2.48 0
site 1 replaces 17
site 2 replaces 18
site 3 replaces 19
site 4 replaces 20
site 5 replaces 21
site 6 replaces 22
site 7 replaces 23
site 8 replaces 24
swap (1 4)(2 3)(5 8)(6 7)
swap (1 8)(2 7)(3 6)(4 5)
count 6 to 8 of H
group OH
  X 0 0 0
  O 0 0 1.36
  H 0.917 0 1.676
group NH2
  X 0 0 0
  N 0 0 1.38
  H 0.875 0 1.885
  H -0.875 0 1.885
group OMe
  X 0 0 0
  O 0 0 1.36
  C 1.254 0 2.027
  H 1.816 0.89 1.744
  H 1.093 0 3.105
  H 1.816 -0.89 1.744
group NMe2
  X 0 0 0
  N 0 0 1.38
  C 1.256 0 2.105
  C -1.256 0 2.105
  H 1.828 0.89 1.842
  H 1.057 0 3.177
  H 1.828 -0.89 1.842
  H -1.828 -0.89 1.842
  H -1.057 0 3.177
  H -1.828 0.89 1.842
group H
  X 0 0 0
  H 0 0 1.085
group NO2
  X 0 0 0
  N 0 0 1.47
  O 1.082 0 2.033
  O -1.082 0 2.033
group CN
  X 0 0 0
  C 0 0 1.43
  N 0 0 2.59
group CHO
  X 0 0 0
  C 0 0 1.48
  O 1.003 0 2.157
  H -1.006 0 1.949
group Me
  X 0 0 0
  C 0 0 1.51
  H 1.018 0 1.901
  H -0.509 0.881 1.901
  H -0.509 -0.881 1.901
group CF3
  X 0 0 0
  C 0 0 1.5
  F 1.242 0 2.002
  F -0.621 1.076 2.002
  F -0.621 -1.076 2.002
group F
  X 0 0 0
  F 0 0 1.35
group Cl
  X 0 0 0
  Cl 0 0 1.74
group Br
  X 0 0 0
  Br 0 0 1.9
group I
  X 0 0 0
  I 0 0 2.1
group tBu
  X 0 0 0
  C 0 0 1.53
  C 1.447 0 2.057
  C -0.724 1.253 2.057
  C -0.724 -1.253 2.057
  H 1.965 0.89 1.698
  H 1.438 0 3.147
  H 1.965 -0.89 1.698
  H -1.753 1.257 1.698
  H -0.719 1.245 3.147
  H -0.211 2.147 1.698
  H -0.211 -2.147 1.698
  H -0.719 -1.245 3.147
  H -1.753 -1.257 1.698
group O charge -1
  X 0 0 0
  O 0 0 1.27
group SO3 charge -1
  X 0 0 0
  S 0 0 1.8
  O 1.41 0 2.178
  O -0.705 1.221 2.178
  O -0.705 -1.221 2.178

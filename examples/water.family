skeleton              # or: skeleton charge 1
  O  0     0  0       # an element or atomic number, and x, y, z in angstroms
  H  0.75  0  0.6
  H -0.75  0  0.6
site a replaces 2     # up to eight; atoms count from 1
site b replaces 3
swap (a b)            # one symmetry per line, such as (1 4)(2 3) or (1 2 3)
group H               # list H too, if a site may stay as it is
  X 0    0 0          # X is where the skeleton's atom would be,
  H 0    0 0.96       # so it sets the bond's direction and length
group OH              # or: group O charge -1
  X 0    0 0
  O 0    0 1.43
  H 0.95 0 1.62
twists 12             # optional: even steps around each bond, from 1 to 36
clearance 0.65        # optional, and 0.65 if it's left out

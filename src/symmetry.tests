test "with no swaps, only the identity is left" { expect Symmetry(3, []).swaps == [[0, 1, 2]] }

test "two mirrors also give the rotation, and nothing else" {
  swaps = Symmetry(4, [[1, 0, 3, 2], [3, 2, 1, 0]]).swaps
  expect swaps.sorted() == [[0, 1, 2, 3], [1, 0, 3, 2], [2, 3, 0, 1], [3, 2, 1, 0]]
}

test "well-known symmetries have their well-known sizes" {
  expect Symmetry(6, [[1, 2, 3, 4, 5, 0]]).swaps.size == 6
  expect Symmetry(6, [[1, 2, 3, 4, 5, 0], [0, 5, 4, 3, 2, 1]]).swaps.size == 12
  expect Symmetry(4, [[1, 2, 0, 3], [0, 2, 3, 1]]).swaps.size == 12
  expect Symmetry(8, [[1, 2, 3, 4, 5, 6, 7, 0], [1, 0, 2, 3, 4, 5, 6, 7]]).swaps.size == 40_320
}

test "declaring a swap twice changes nothing" {
  expect Symmetry(2, [[1, 0], [1, 0], [0, 1]]).swaps == [[0, 1], [1, 0]]
}

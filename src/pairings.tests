import random
import vectors { vec3 }

fn random_point(edit rng: random.Rng, width: F64) -> Point {
  vec3(rng.float(), rng.float(), rng.float()) * width
}

test "finds a pairing just if some choice of moves keeps every distance" {
  var rng = random.new(each(0..500))

  // Moves this short often suit each other, so a wrong one shows only several atoms later.
  possible = List.filled_by(6, _ => {
    from = random_point(edit rng, 9)
    List.filled_by(2 + rng.below(2), _ => Move { from, to: from + random_point(edit rng, 0.4) })
  })

  var choices: List<List<Move>> = [[]]
  for moves in possible {
    choices = choices.flat_map(start => moves.map(move => start + [move]))
  }

  expect (find_pairing(possible) is not none)
    == choices.any(moves => moves.all(a => moves.all(b => keep_distance(a, b))))
}

test "a hopeless pair is given up without trying all 2^60 moves of the atoms far from it" {
  (last_shift, fits) = each((0.0, true), (0.12, false))
  shifts = List.filled(60, 0.0) + [-0.12, last_shift]
  possible = List.filled_by(shifts.size, at => {
    x = 100.0 * F64(at)
    [1.0, -1.0].map(z => Move { from: vec3(x, 0.0, 1.0), to: vec3(x + shifts[at], 0.0, z) })
  })

  expect (find_pairing(possible) is not none) == fits
  expect (find_pairing(possible.reversed()) is not none) == fits
}

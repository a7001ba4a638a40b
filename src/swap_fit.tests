import random
import vectors { vec3 }
import ./samples { anthraquinone }
import ./warnings

test "a distance may change by just 0.15 Å" {
  (length, is_kept) = each((1.049, false), (1.05, true), (1.35, true), (1.351, false))
  origin = vec3(0.0, 0.0, 0.0)
  stretch = Move { from: vec3(1.2, 0.0, 0.0), to: vec3(0.0, length, 0.0) }
  expect keep_distance(Move { from: origin, to: origin }, stretch) == is_kept
}

fn doubted(text: Str) -> Int { warnings.about_family(families.parse(text)).size }

test "true mirrors and rotations pass, even with rough coordinates" {
  expect doubted("{anthraquinone}\nswap (1 5)(2 6)(3 7)(4 8)") == 0
  expect doubted(anthraquinone.replace("-2.7000", "-2.7500")) == 0
}

test "a threefold rotation passes" {
  ammonia = "skeleton\nN 0 0 0.38\nH 0.94 0 0\nH -0.47 0.81 0\nH -0.47 -0.81 0\n"
  sites = "site a replaces 2\nsite b replaces 3\nsite c replaces 4\n"
  expect doubted("{ammonia}{sites}swap (a b c)\ngroup F\nX 0 0 0\nF 0 0 1.4") == 0
}

test "a mistyped swap is doubted" {
  expect doubted("{anthraquinone}\nswap {each("(1 4)(2 3)", "(1 2)(3 4)(5 6)(7 8)")}") == 1
}

test "a mirror is doubted if only an atom away from the sites breaks it" {
  expect doubted(anthraquinone.replace("O    0.0000  -2.7000", "S 0 -2.7")) == 1
}

const imidazole = """
  skeleton
    N  0      1.105 0
    C -1.091  0.282 0
    N -0.742 -0.983 0
    C  0.636 -0.984 0
    C  1.120  0.298 0
    H -0.009  2.116 0
    H -2.102  0.662 0
    H  1.197 -1.907 0
    H  2.119  0.705 0
  site 4 replaces 8
  site 5 replaces 9
  swap (4 5)
  group Cl
    X  0 0 0
    Cl 0 0 1.72
  """

test "a swap of an NH with an N is doubted, and a swap of two NH isn't" {
  expect doubted(imidazole) == 1
  expect doubted(imidazole.replace("site 4", "H -1.35 -1.79 0\nsite 4")) == 0
}

// What a ring's carbon may carry, as each atom's distance from the ring's center and its plane.
table Substituent | atoms: List<(Text, F64, F64)> {
  nothing         | []
  hydrogen        | [("H", 2.48, 0.0)]
  fluorine        | [("F", 2.75, 0.0)]
  oxygen          | [("O", 2.75, 0.0)]
  hydroxyl        | [("O", 2.75, 0.0), ("H", 3.05, 0.92)]
}

test "a swap of benzene's para sites is doubted just if no mirror or rotation keeps the rest" {
  (b, c, e, f) =
    (each(Substituent.all), each(Substituent.all), each(Substituent.all), each(Substituent.all))
  var text = "skeleton\nH 2.48 0 0\nH -2.48 0 0"
  for at, substituent in [Substituent.nothing, b, c, :nothing, e, f] {
    angle = (60.0 * F64(at)).to_radians()

    // One hydroxyl is turned the other way, which is no reason for doubt.
    side = if at == 1 { -1.0 } else { 1.0 }
    for (symbol, out, up) in [("C", 1.39, 0.0)] + substituent.atoms {
      text += "\n{symbol} {out * angle.cos()} {out * angle.sin()} {up * side}"
    }
  }

  text += "\nsite a replaces 1\nsite d replaces 2\nswap (a d)\ngroup F\nX 0 0 0\nF 0 0 1.4"
  fits = (b, f) == (c, e) or (b, f) == (e, c)
  expect doubted(text) == if fits { 0 } else { 1 }
}

// A skeleton with a site at each end of the x axis, so that its sites don't say how it's turned
// about that. Each other atom has a twin at the far end, which may be turned the wrong way.
fn two_ended_family(edit rng: random.Rng) -> Text {
  var skeleton: List<Atom> = [
    samples.atom("H", 6.1, 0, 0),
    samples.atom("H", -6.1, 0, 0),
    samples.atom("C", 5, 0, 0),
    samples.atom("C", -5, 0, 0),
  ]
  (hand, turn) = ([1, -1][rng.below(2)], rng.below(8))
  roughness = [0.0, 0.1, 0.2][rng.below(3)]
  size = 6 + 2 * rng.below(3)
  while skeleton.size < size {
    symbol = ["F", "F", "F", "O", "H"][rng.below(5)]
    (x, radius) = ([0.3, 1.2, 3.8][rng.below(3)], [0.3, 0.7, 1.3][rng.below(3)])
    step = rng.below(8)
    twin_step = if rng.below(3) == 0 { rng.below(8) } else { turn + hand * step }
    twins = [(x, step), (-x, twin_step)].map(((along, steps)) => {
      angle = (45.0 * F64(steps)).to_radians()
      xyz = [along, radius * angle.cos(), radius * angle.sin()].map(
        exact => exact + roughness * (rng.float() - 0.5)
      )
      samples.atom(symbol, xyz[0], xyz[1], xyz[2])
    })

    atoms.refuse_overlap(skeleton + twins) catch _ { continue }
    skeleton += twins
  }

  rng.shuffle(edit skeleton[2..])
  "skeleton\n{skeleton.map(atom => atom.line()).join("\n")}"
    + "\nsite a replaces 1\nsite b replaces 2\nswap (a b)\ngroup F\nX 0 0 0\nF 0 0 1.4"
}

// The rule for a swap of the first two atoms, by trying every pairing.
fn fits_as_modeled(skeleton: [Atom]) -> Bool {
  counted =
    List.filled_by(skeleton.size, at => Int(at)).filter(at => at < 2 or skeleton[at].element != 1)
  kinds = counted.map(at => {
    bonded = atoms.neighbors(skeleton, at).map(other => skeleton[other])
    (skeleton[at].element, atoms.formula(bonded))
  })

  places = List.filled_by(counted.size, at => Int(at))
  var orders: List<List<Int>> = [[1, 0]]
  for from in 2..counted.size {
    orders = orders.flat_map(start => {
      places.filter(to => kinds[to] == kinds[from] and not start.has(to)).map(to => start + [to])
    })
  }

  distances = counted.map(a => counted.map(b => skeleton[a].distance(skeleton[b])))
  orders.any(to => {
    places.all(a => places.all(b => (distances[a][b] - distances[to[a]][to[b]]).abs() <= 0.15))
  })
}

test "a swap is doubted just if no one pairing of the atoms keeps every distance" {
  var rng = random.new(each(0..1500))
  text = two_ended_family(edit rng)
  expect doubted(text) == if fits_as_modeled(families.parse(text).skeleton) { 0 } else { 1 }
}

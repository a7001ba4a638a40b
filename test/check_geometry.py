#!/usr/bin/env python3
"""Writes some families with $PROGRAM, and checks every file and row, with none of its code."""
import collections
import csv
import itertools
import math
import os
import pathlib
import random
import re
import subprocess

HERE = pathlib.Path(__file__).parent
NUMBERS = {"H": 1, "C": 6, "N": 7, "O": 8, "F": 9, "S": 16, "Cl": 17, "Br": 35, "I": 53, "Pt": 78}
RADII = dict(H=1.2, C=1.7, N=1.55, O=1.52, F=1.47, S=1.8, Cl=1.75, Br=1.85, I=1.98, Pt=2.0)
SYMBOLS = {str(number): symbol for symbol, number in NUMBERS.items()}
ROUNDING = 1e-5
TEMPLATE = "{{name}} {{formula}} {{atom_count}}\n\n{{charge}} {{multiplicity}}\n{{coordinates}}\n\n"

Atom = collections.namedtuple("Atom", "symbol at")
Site = collections.namedtuple("Site", "name replaced anchor")  # The last two are skeleton atoms.


def minus(a, b):
    return [x - y for x, y in zip(a, b)]


def dot(a, b):
    return sum(x * y for x, y in zip(a, b))


def cross(a, b):
    return [a[i - 2] * b[i - 1] - a[i - 1] * b[i - 2] for i in range(3)]


def unit(a):
    return [x / math.hypot(*a) for x in a]


def volume(a, b, c, d):
    """A mirror changes its sign."""
    return dot(cross(minus(b, a), minus(c, a)), minus(d, a))


def nearest(atoms, point):
    return min(atoms, key=lambda atom: math.dist(atom.at, point))


def are_bonded(a, b, around):
    """A hydrogen is bonded only to the nearest of the atoms around it."""
    return math.dist(a.at, b.at) < 0.6 * (RADII[a.symbol] + RADII[b.symbol]) and all(
        nearest([atom for atom in around if atom != one], one.at) == other
        for one, other in [(a, b), (b, a)]
        if one.symbol == "H"
    )


def read_atom(line):
    element, x, y, z = line.split()
    return Atom(SYMBOLS.get(element, element), (float(x), float(y), float(z)))


class Part:
    """The skeleton, or a group."""

    def __init__(self, words):
        self.charge = int(words[-1]) if "charge" in words else 0
        self.atoms, self.marker = [], None


class Family:
    def __init__(self, text):
        self.groups, self.sites, self.swaps = {}, [], []
        self.twists, self.clearance = 12, 0.65
        for line in filter(str.strip, re.sub("#.*", "", text).splitlines()):
            keyword, *words = line.split()
            if keyword == "skeleton":
                part = self.skeleton = Part(words)
            elif keyword == "group":
                part = self.groups[words[0]] = Part(words)
            elif keyword == "site":
                replaced = self.skeleton.atoms[int(words[2]) - 1]
                others = [atom for atom in self.skeleton.atoms if atom != replaced]
                self.sites.append(Site(words[0], replaced, nearest(others, replaced.at)))
            elif keyword == "swap":
                cycles = [cycle.split() for cycle in re.findall(r"\((.*?)\)", line)]
                self.swaps.append({a: b for c in cycles for a, b in zip(c, c[1:] + c[:1])})
            elif keyword == "twists":
                self.twists = int(words[0])
            elif keyword == "clearance":
                self.clearance = float(words[0])
            elif keyword == "X":
                part.marker = read_atom(line).at
            else:
                part.atoms.append(read_atom(line))

    def related(self, chosen):
        names = [site.name for site in self.sites]
        found = [chosen]
        for groups in found:
            images = {tuple(groups[names.index(s.get(n, n))] for n in names) for s in self.swaps}
            found += images.difference(found)
        return set(found)


def check_group(family, site, group, placed, twist):
    """It has its shape and its hand, points along the bond, and is twisted as the catalog says."""
    assert [atom.symbol for atom in placed] == [atom.symbol for atom in group.atoms]
    anchor = site.anchor.at
    axis = unit(minus(site.replaced.at, anchor))
    root = nearest(group.atoms, group.marker)
    on_bond = [a + x * math.dist(root.at, group.marker) for a, x in zip(anchor, axis)]
    assert math.dist(placed[group.atoms.index(root)].at, on_bond) < ROUNDING

    points = [(group.marker, anchor)] + [(old.at, new.at) for old, new in zip(group.atoms, placed)]
    for (a, new_a), (b, new_b) in itertools.combinations(points, 2):
        assert abs(math.dist(a, b) - math.dist(new_a, new_b)) < ROUNDING
    for four in itertools.combinations(points, 4):
        old, new = zip(*four)
        assert abs(volume(*old) - volume(*new)) < 10 * ROUNDING

    def first_side(atoms):
        sides = [cross(axis, minus(atom.at, anchor)) for atom in atoms]
        off_line = (side for least in (0.3, 0.01) for side in sides if math.hypot(*side) > least)
        return next(off_line, None)

    own = first_side(placed)
    skeleton = family.skeleton.atoms
    neighbors = [atom for atom in skeleton if are_bonded(atom, site.anchor, skeleton)]
    zero = first_side(neighbors + skeleton)
    angle = math.degrees(math.atan2(dot(cross(zero, own), axis), dot(zero, own))) if own else 180
    assert abs(math.remainder(angle - 180 - twist, 360)) < 0.001
    assert twist in [360 * step / family.twists for step in range(family.twists)]


def close_pairs(family, parts):
    """README.md's rule. Gives each such pair's name, distance and limit."""
    members = []
    for site, atoms in parts:
        around = atoms + [site.anchor] if site else family.skeleton.atoms
        for atom in atoms:
            if site:
                is_on_anchor = atom == nearest(atoms, site.anchor.at) or (
                    atom.symbol == "H"
                    and site.anchor.symbol in ("N", "O")
                    and are_bonded(atom, site.anchor, around)
                )
                bonded = {site.anchor} if is_on_anchor else set()
            else:
                anchors = [other.anchor for other in family.sites]
                bonded = {anchor for anchor in anchors if are_bonded(atom, anchor, around)}
            is_polar = atom.symbol == "H" and any(
                other.symbol in ("N", "O") and are_bonded(atom, other, around) for other in around
            )
            owner = f"site {site.name}" if site else "skeleton"
            label = f"{atom.symbol}{len(members) + 1} ({owner})"
            members.append((atom, site, bonded, is_polar, label))

    for first, second in itertools.combinations(members, 2):
        a, a_site, a_bonded, a_is_polar, a_label = first
        b, b_site, b_bonded, b_is_polar, b_label = second
        if a_site == b_site or a == b_site.anchor:
            continue
        donates = (a_is_polar and b.symbol in ("N", "O")) or (b_is_polar and a.symbol in ("N", "O"))
        factor = 0.75 if a_bonded & b_bonded or donates else 1
        limit = factor * family.clearance * (RADII[a.symbol] + RADII[b.symbol])
        if math.dist(a.at, b.at) < limit:
            yield f"{a_label} and {b_label}", math.dist(a.at, b.at), limit


def check_crowding(family, parts, reason):
    """The reason names the pair that's furthest inside its limit, if any is inside."""
    pairs = {name: (distance, limit) for name, distance, limit in close_pairs(family, parts)}
    assert bool(reason) == bool(pairs)
    if pairs:
        name, *numbers = re.fullmatch("(.*) are (.*) A apart but need (.*)", reason).groups()
        assert all(abs(float(a) - b) < 0.0005 + ROUNDING for a, b in zip(numbers, pairs[name]))
        distance, limit = pairs[name]
        assert distance / limit < min(a / b for a, b in pairs.values()) + ROUNDING


def hill_formula(symbols):
    first = [s for s in ("C", "H") if "C" in symbols and s in symbols]
    order = first + sorted(set(symbols).difference(first))
    return "".join(s + (str(symbols.count(s)) if symbols.count(s) > 1 else "") for s in order)


def check_molecule(family, out, row, chosen):
    groups = [family.groups[name] for name in chosen]
    replaced = [site.replaced for site in family.sites]
    core = [atom for atom in family.skeleton.atoms if atom not in replaced]
    symbols = [atom.symbol for atom in core + [atom for group in groups for atom in group.atoms]]
    name, formula = "-".join(chosen), hill_formula(symbols)
    charge = family.skeleton.charge + sum(group.charge for group in groups)
    multiplicity = 1 + (sum(NUMBERS[symbol] for symbol in symbols) - charge) % 2
    if row["too_close"]:
        file = f"set-aside/{name}.xyz"
        head, tail = f"{len(symbols)}\n{name}: {row['too_close']}\n", "\n"
    else:
        file = f"inputs/{name}.gjf"
        head, tail = f"{name} {formula} {len(symbols)}\n\n{charge} {multiplicity}\n", "\n\n"
    columns = ["name", "formula", "charge", "multiplicity", "file"]
    assert [row[c] for c in columns] == [name, formula, str(charge), str(multiplicity), file]

    text = (out / file).read_text()
    assert text.startswith(head) and text.endswith(tail)
    lines = text[len(head):-len(tail)].split("\n")
    assert [line.split()[0] for line in lines] == symbols
    atoms = [read_atom(line) for line in lines]
    assert atoms[:len(core)] == core

    parts, rest = [(None, core)], atoms[len(core):]
    twists = row["twists"].split()
    assert len(twists) == len(groups)
    for site, group, twist in zip(family.sites, groups, twists):
        placed, rest = rest[:len(group.atoms)], rest[len(group.atoms):]
        check_group(family, site, group, placed, float(twist))
        parts.append((site, placed))
    check_crowding(family, parts, row["too_close"])


def write_family(text, out):
    """Has the program write a family to a new folder. Returns the run, and the catalog's rows."""
    pathlib.Path("family").write_text(text)
    pathlib.Path("job.gjf").write_text(TEMPLATE)
    command = [os.environ["PROGRAM"], "write", "family", "-t", "job.gjf", "-o", out]
    run = subprocess.run(command, check=True, capture_output=True, text=True)
    rows = list(csv.DictReader((out / "catalog.csv").read_text().splitlines()))
    assert set(out.glob("*/*")) == {out / row["file"] for row in rows}, out
    return run, rows


def check_family(name, text, distinct):
    family, out = Family(text), pathlib.Path(name)
    run, rows = write_family(text, out)

    covered = set()
    for row in rows:
        chosen = tuple(row[f"site_{site.name}"] for site in family.sites)
        related = family.related(chosen)
        assert covered.isdisjoint(related) and len(related) == int(row["stands_for"]), (name, row)
        covered |= related
        try:
            check_molecule(family, out, row, chosen)
        except AssertionError as error:
            raise AssertionError(name, row) from error

    assert len(rows) == distinct and len(covered) == len(family.groups) ** len(family.sites), name
    set_aside = sum(row["too_close"] != "" for row in rows)
    assert 0 < set_aside < distinct, (name, set_aside)
    assert run.stderr == "" and run.stdout == (
        f"{distinct} distinct of {len(covered)} arrangements\n"
        f"{distinct - set_aside} written, {set_aside} set aside as too crowded\n"
    ), run


def check_part(name, text, limits, is_chosen):
    """Limits give the first chosen of each set, and `also` lines then add what isn't there yet.
    Each molecule is just as it's built with no limits and no swaps."""
    family, whole, part = Family(text), pathlib.Path(f"{name}-whole"), pathlib.Path(f"{name}-part")
    expected, covered = [], set()
    _, every_row = write_family(re.sub("swap .*", "", text), whole)
    for row in every_row:
        chosen = tuple(row["name"].split("-"))
        if is_chosen(chosen) and chosen not in covered:
            related = set(filter(is_chosen, family.related(chosen)))
            expected.append(row | {"stands_for": str(len(related))})
            covered |= related

    def check(out, lines, expected, total):
        run, rows = write_family(f"{text}\n{lines}", out)
        assert rows == expected, out
        assert run.stdout.startswith(f"{len(rows)} distinct of {total} arrangements\n"), run
        assert {row["too_close"] == "" for row in rows} == {True, False}, out
        for row in rows:
            assert (out / row["file"]).read_bytes() == (whole / row["file"]).read_bytes(), (out, row)

    check(part, limits, expected, len(covered))

    # Many of these are already there, under the same name or another.
    asked = random.Random(1).choices(every_row, k=4000)
    added, listed = [], {tuple(row["name"].split("-")) for row in expected}
    for row in asked:
        groups = tuple(row["name"].split("-"))
        if listed.isdisjoint(family.related(groups)):
            added.append(row | {"stands_for": "1"})
            listed.add(groups)

    lines = limits + "".join(f"\nalso {row['name']}" for row in asked)
    check(pathlib.Path(f"{name}-also"), lines, expected + added, len(covered) + len(added))


def tumbled(text, rng):
    """The same family, with the skeleton and each group turned and moved at random."""
    lines = []
    for line in re.sub("#.*", "", text).splitlines():
        if line.startswith(("skeleton", "group")):
            x, other, shift = ([rng.gauss(0, 9) for _ in range(3)] for _ in range(3))
            x, y = unit(x), unit(cross(x, other))
        elif line.startswith(" "):
            at = read_atom(line).at
            moved = minus([dot(axis, at) for axis in (x, y, cross(x, y))], shift)
            line = line.split()[0] + "".join(f" {value:.6f}" for value in moved)
        lines.append(line)
    return "\n".join(lines)


# This clearance is strict enough that some of the example's molecules are set aside.
example = (HERE.parent / "examples" / "anthraquinone.family").read_text()
check_family("dyes", f"{example}\nclearance 0.88\n", 1701)

check_part(
    "dyes",
    f"{example}\nclearance 0.88\n",
    "count 1 to 1 of OH at (2)\ncount 3 to 9 of H\ncount 1 to 2 of NO2 OH at (8 6 1)",
    lambda g: g[1] == "OH" and g.count("H") >= 3 and 1 <= 3 - [g[0], g[5], g[7]].count("H") <= 2,
)

# The numbers of distinct molecules are by Burnside's lemma.
counts = {
    "amines": (7**3 + 2 * 7) // 3,
    "methanes": (7**4 + 11 * 7**2) // 12,
    "ammonium": 4**4,
    "platinum": 4**4,
}
for name, distinct in counts.items():
    text = (HERE / f"{name}.family").read_text()
    check_family(name, text, distinct)
    for seed in range(3):
        check_family(f"{name}-{seed}", tumbled(text, random.Random(seed)), distinct)

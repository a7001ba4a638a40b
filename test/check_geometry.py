#!/usr/bin/env python3
"""Writes the example family with $PROGRAM, and checks every file, with none of its code."""
import csv
import itertools
import math
import os
import pathlib
import subprocess

EXAMPLES = pathlib.Path(__file__).parent.parent / "examples"
CLEARANCE = 0.88  # Strict enough that some molecules are set aside.
RADII = {"H": 1.2, "C": 1.7, "N": 1.55, "O": 1.52}
ROUNDING = 1e-5


def read_atoms(text):
    rows = [line.split("#")[0].split() for line in text.splitlines()]
    rows = [row for row in rows if len(row) == 4 and row[0] in RADII]
    return [(row[0], [float(x) for x in row[1:]]) for row in rows]


family = (EXAMPLES / "anthraquinone.family").read_text()
top, *blocks = family.split("\ngroup ")
skeleton = read_atoms(top)
anchors, replaced, core = skeleton[:8], skeleton[10:18], skeleton[:10] + skeleton[18:]
groups = {block.split()[0]: read_atoms(block) for block in blocks}


def check_group(site, given, placed):
    anchor, hydrogen = anchors[site][1], replaced[site][1]
    stretch = math.hypot(*given[0][1]) / math.dist(anchor, hydrogen)
    on_bond = [a + (h - a) * stretch for a, h in zip(anchor, hydrogen)]
    assert math.dist(placed[0][1], on_bond) < ROUNDING
    points = [([0, 0, 0], anchor)] + [(old[1], new[1]) for old, new in zip(given, placed)]
    for (a, new_a), (b, new_b) in itertools.combinations(points, 2):
        assert abs(math.dist(a, b) - math.dist(new_a, new_b)) < ROUNDING


def close_pairs(chosen, atoms):
    """The README's rule, for these groups, whose first atom is the bonded one."""
    sites = [None] * len(core) + [site for site in range(8) for _ in groups[chosen[site]]]

    def donates(i, j):
        return atoms[i][0] == "H" and chosen[sites[i]] == "OH" and atoms[j][0] in "NO"

    for i, j in itertools.combinations(range(len(atoms)), 2):
        site = sites[j]
        if sites[i] == site or atoms[i] == anchors[site]:
            continue
        (a, here), (b, there) = atoms[i], atoms[j]
        share_anchor = j == sites.index(site) and math.dist(here, anchors[site][1]) < 1.6
        factor = 0.75 if share_anchor or donates(i, j) or donates(j, i) else 1
        if math.dist(here, there) < factor * CLEARANCE * (RADII[a] + RADII[b]):
            owner = "skeleton" if sites[i] is None else f"site {sites[i] + 1}"
            yield f"{a}{i + 1} ({owner}) and {b}{j + 1} (site {site + 1})"


def check_molecule(row, chosen):
    atoms = read_atoms((out / row["file"]).read_text())
    assert atoms[:len(core)] == core
    rest = atoms[len(core):]
    assert [atom[0] for atom in rest] == [atom[0] for name in chosen for atom in groups[name]]
    for site, name in enumerate(chosen):
        check_group(site, groups[name], rest)
        rest = rest[len(groups[name]):]

    pairs = list(close_pairs(chosen, atoms))
    assert row["file"].startswith("set-aside/" if pairs else "inputs/"), row
    assert row["too_close"].split(" are ")[0] in (pairs or [""]), row


out = pathlib.Path("out")
pathlib.Path("strict.family").write_text(f"{family}\nclearance {CLEARANCE}\n")
arguments = ["write", "strict.family", "-t", EXAMPLES / "gaussian.gjf", "-o", out]
subprocess.run([os.environ["PROGRAM"], *arguments], check=True)
rows = list(csv.DictReader((out / "catalog.csv").read_text().splitlines()))

covered = set()
for row in rows:
    chosen = tuple(row[f"site_{site}"] for site in range(1, 9))
    turned = chosen[4:] + chosen[:4]
    related = {chosen, chosen[::-1], turned, turned[::-1]}
    assert covered.isdisjoint(related) and len(related) == int(row["stands_for"]), row
    covered |= related
    check_molecule(row, chosen)

assert len(covered) == 3**8
assert set(out.glob("*/*")) == {out / row["file"] for row in rows}
assert 0 < sum(row["too_close"] != "" for row in rows) < len(rows)

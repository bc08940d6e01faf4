# Writes a gown that's hard to true: a skirt of 40 gores and 2 million points, with ten seams to
# true. Each `true` moves a mark that the skirt's length is measured from, so every share reshapes
# every gore. And the last seam in the rules, which meets, rules out the shares that fit best.
#
#     python3 bench/make_truing_load.py FOLDER [GORES]
import sys

POINTS = 2_000_000
TIERS = 10

# A gore is 200 mm wide, and has a mark on each side for every tier of 100 mm.
MARKS = [(200, 100 * tier, f"right{tier}") for tier in range(TIERS + 1)]
MARKS += [(0, 100 * tier, f"left{tier}") for tier in range(TIERS, -1, -1)]


def outline(count):
    steps = count // len(MARKS)
    lines = []
    for (x, y, name), (to_x, to_y, _) in zip(MARKS, MARKS[1:] + MARKS[:1]):
        lines.append(f"{x} {y} landmark {name}\n")
        for step in range(1, steps):
            share = step / steps
            lines.append(f"{x + (to_x - x) * share:.3f} {y + (to_y - y) * share:.3f}\n")
    return "".join(lines)


def rules(gores):
    yield "sizes 12 14\nbase 12\nbust 880 920\nwaist 700 740\nhips 940 980\nallowance 3"
    for tier in range(TIERS):
        yield f"length tier{tier} 100 gore{tier % gores} right{tier} right{tier + 1}"
    for gore in range(gores):
        yield f"piece gore{gore}\nlevel waist 0"
        yield from (f"move {name} 0,0 {x // 20},0" for x, _, name in MARKS)
        for tier in range(TIERS):
            yield f"lengthen tier{tier} {100 * tier + 10} {100 * tier + 90}"
    for tier in range(TIERS):
        gore = f"gore{tier % gores}"
        yield f"seam tier{tier}\nsew gore{gores - 1} left{tier + 1} left{tier}"
        yield f"onto {gore} left0 right0\nease -106.9\ntrue {gore} right{tier + 1} 0,5"
    yield f"seam whole\nsew gore{gores - 1} left{TIERS} left0\nonto gore0 left0 right0"
    yield "ease 790\nallowance 29"


def main(folder, gores="40"):
    gores = int(gores)
    points = outline(POINTS // gores)
    with open(f"{folder}/gown.outlines", "w") as file:
        file.writelines(f"piece gore{gore}\n{points}" for gore in range(gores))
    with open(f"{folder}/gown.rules", "w") as file:
        print(*rules(gores), sep="\n", file=file)
    with open(f"{folder}/bride.measurements", "w") as file:
        file.write("bust 920\nwaist 740\nhips 980\n")
        file.writelines(f"tier{tier} 100\n" for tier in range(TIERS))


main(*sys.argv[1:])

# Writes the load that the program is tuned on: a gown with its lining and underlining, traced every
# 0.05 mm, and repeated under new names. One copy is 40 pieces, 60 seams and 2 million points.
#
#     python3 bench/make_load.py FOLDER COPIES [SPACING]
import math
import random
import sys

SIZES = range(4, 22, 2)
BASE = 12

# Each kind of piece: how many, the range of its width, its bottom and top, its levels, its band.
KINDS = [
    (14, (130, 230), 0, 400, ["bust 180", "waist 0"], "nape-to-waist 40 140"),
    (6, (250, 330), -560, 100, ["bust 0"], "arm -50 -400"),
    (11, (400, 750), -1050, 0, ["waist -10", "hips -200"], "waist-to-floor -250 -900"),
    (6, (300, 500), -1050, 400, ["bust 180", "waist 0", "hips -200"], "waist-to-floor -250 -900"),
    (3, (1500, 1900), -1900, 0, ["waist -10", "hips -200"], "waist-to-floor -250 -900"),
]


def trace(rng, width, bottom, top, spacing):
    """Returns evenly spaced points around a flared, rounded panel, from the middle of its hem."""
    flare, ripple, left = rng.uniform(0.1, 0.3), rng.uniform(0, 6), rng.choice([0, 0, width / 2])
    coarse = []
    for step in range(4001):
        angle = 2 * math.pi * step / 4000
        across, up = math.sin(angle), -math.cos(angle)
        radius = (abs(across) ** 3 + abs(up) ** 3) ** (-1 / 3)
        across, up = across * radius, up * radius
        x = width / 2 * across * (1 - flare * up + 0.03 * math.sin(5 * up + ripple))
        coarse.append((left + x, bottom + (top - bottom) * (up + 1) / 2))
    points, ahead = [], 0.0
    for (x0, y0), (x1, y1) in zip(coarse, coarse[1:]):
        length = math.hypot(x1 - x0, y1 - y0)
        while ahead < length:
            points.append((x0 + (x1 - x0) * ahead / length, y0 + (y1 - y0) * ahead / length))
            ahead += spacing * rng.uniform(0.9, 1.1)
        ahead -= length
    return points[:-1]


def make_gown(rng, spacing):
    """Returns the outlines, the lengths and the other rules, with @ for the copy's number."""
    outlines, lengths, grades, edges = [], {}, [], []
    for count, widths, bottom, top, levels, band in KINDS:
        for _ in range(count):
            name, places = f"panel{len(grades)}-@", rng.choice([2, 3, 4])
            points = trace(rng, rng.uniform(*widths), bottom, top, spacing)
            lines = [f"{x:.{places}f} {y:.{places}f}" for x, y in points]
            marks = 2 * rng.randint(3, 10)
            rules = [f"piece {name}", *(f"  level {level}" for level in levels)]
            rules.append(f"  lengthen {band}")
            for mark in range(marks):
                at = len(points) * mark // marks
                is_landmark = mark % 3 != 2
                lines[at] += f" {'landmark' if is_landmark else 'notch'} m{mark}"
                if is_landmark:
                    x, y = points[at][0] * 0.02 + 0.7, points[at][1] * 0.008 + 0.3
                    steps = [(size - BASE) // 2 for size in SIZES]
                    moves = " ".join(f"{x * n:.1f},{y * n:.1f}" if n else "0,0" for n in steps)
                    rules.append(f"  move m{mark} {moves}")
            outlines.append(f"piece {name}\n" + "\n".join(lines) + "\n\n")
            grades.append("\n".join(rules) + "\n\n")
            lengths.setdefault(band.split()[0], f"{top - bottom} {name} m0 m{marks // 2}")
            cuts = [0, marks // 3, 2 * marks // 3, marks if marks < 12 else marks - 1]
            edges.append([f"{name} m{a} m{b % marks}" for a, b in zip(cuts, cuts[1:])])
    seams = [
        f"seam join{index}{side}-@\n  sew {edges[index][side]}\n  onto {edges[index + 1][side]}\n\n"
        for index in range(0, len(edges), 2)
        for side in range(3)
    ]
    heading = [f"length {name} {rest}\n" for name, rest in lengths.items()]
    return "".join(outlines), "".join(heading), "".join(grades + seams)


def main(folder, copies, spacing="0.05"):
    outlines, lengths, blocks = make_gown(random.Random(5), float(spacing))
    with open(f"{folder}/gown.outlines", "w") as file:
        for copy in range(int(copies)):
            file.write(outlines.replace("@", str(copy)))
    with open(f"{folder}/gown.rules", "w") as file:
        print("sizes", *SIZES, f"\nbase {BASE}\nallowance 3", file=file)
        for girth, base in [("bust", 880), ("waist", 700), ("hips", 940)]:
            print(girth, *(base + 20 * (size - BASE) for size in SIZES), file=file)
        file.write(lengths.replace("@", "0"))
        for copy in range(int(copies)):
            file.write(blocks.replace("@", str(copy)))
    with open(f"{folder}/bride.measurements", "w") as file:
        file.write("bust 975\nwaist 690\nhips 991\nnape-to-waist 425\nwaist-to-floor 1130\narm 640\n")
    with open(f"{folder}/base.measurements", "w") as file:
        file.write("bust 880\nwaist 700\nhips 940\n")


main(*sys.argv[1:])

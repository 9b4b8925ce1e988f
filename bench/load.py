#!/usr/bin/env python3
"""Times builds of knot on the studio's batch in TICKET.md, and checks that they print the same.

    python3 bench/load.py [--seeds N] [--skip KIND] PROGRAM...
"""
import argparse
import collections
import hashlib
import os
import random
import subprocess
import tempfile
import time

ODD_SIZES = [(41, 41), (75, 51), (101, 101), (201, 151)]
# A frame can be one strand with one mirror if its sides are even, and with no other symmetry.
EVEN_SIZES = [(42, 42), (76, 52), (100, 100), (200, 150)]
SYMMETRIES = ["none", "left-right", "top-bottom", "both-mirrors", "half-turn", "quarter-turn"]
PUZZLES = [
    ("15x15", "none", 10, 15),
    ("20x20", "none", 20, 35),
    ("25x25", "none", 30, 55),
    ("30x30", "none", 40, 80),
    ("31x31", "quarter-turn", 40, 80),
]


def has_cell(shape, width, height, x, y):
    if not (0 <= x < width and 0 <= y < height):
        return False
    from_side, from_top = min(x, width - 1 - x), min(y, height - 1 - y)
    if shape == "frame":
        return from_side < width // 4 or from_top < height // 4
    return from_side >= width // 3 or from_top >= height // 3


def drawing(shape, width, height):
    """Returns a frame or a cross with 36 fixed walls, which no symmetry makes clash."""
    rng = random.Random(width)
    rows = [[" "] * (2 * width - 1) for _ in range(2 * height - 1)]
    places = []
    for y in range(height):
        for x in range(width):
            if has_cell(shape, width, height, x, y):
                rows[2 * y][2 * x] = "o"
            is_clear = all(has_cell(shape, width, height, x + dx, y + dy)
                           for dx in (-1, 2) for dy in (-1, 1))
            if is_clear and x < width // 2 - 1 and y < height // 2 - 1 and (x + y) % 2 == 0:
                places.append((x, y))
    for x, y in rng.sample(places, 36):
        rows[2 * y][2 * x + 1] = rng.choice("|-")
    return "".join("".join(row).rstrip() + "\n" for row in rows)


def jobs(folder, seeds):
    """Yields each job's kind, its first command, and the commands that read what that printed."""
    readers = [("check", ["check"]), ("svg", ["draw", "--svg"])]
    for shape, sizes in [("rectangle", ODD_SIZES), ("frame", EVEN_SIZES), ("cross", ODD_SIZES)]:
        for width, height in sizes:
            source, cells = ["--size", f"{width}x{height}"], width * height
            if shape != "rectangle":
                text = drawing(shape, width, height)
                source, cells = [f"{folder}/{shape}{width}"], text.count("o")
                with open(source[0], "w") as file:
                    file.write(text)
            for symmetry in SYMMETRIES[: 3 if shape == "frame" else 6 if width == height else 5]:
                for seed in range(1, seeds + 1):
                    for kind, walls in [("fewest", 0), ("walled", cells // 3)]:
                        options = f"--symmetry {symmetry} --seed {seed} --walls {walls}"
                        yield kind, ["design"] + source + options.split(), readers
    yield "mural", ["design", "--size", "400x400"], readers
    for size, symmetry, missing, decoys in PUZZLES:
        for seed in range(1, seeds + 1):
            options = f"--symmetry {symmetry} --missing {missing} --decoys {decoys} --seed {seed}"
            command = ["puzzle", "--size", size] + options.split()
            yield "puzzle", command, [("solve", ["solve"]), ("svg", ["draw", "--svg"])]


def run(program, arguments, output):
    """Returns the seconds that a command took, and a digest of all that it did."""
    if os.path.exists(output):
        os.remove(output)
    with open(output, "wb") as file:
        start = time.perf_counter()
        result = subprocess.run([program] + arguments, stdout=file, stderr=subprocess.PIPE)
        seconds = time.perf_counter() - start
    with open(output, "rb") as file:
        return seconds, (result.returncode, result.stderr, hashlib.sha1(file.read()).digest())


def main():
    parser = argparse.ArgumentParser()
    parser.add_argument("--seeds", type=int, default=10)
    parser.add_argument("--skip", action="append", default=[],
                        choices=["fewest", "walled", "mural", "puzzle"])
    parser.add_argument("programs", nargs="+")
    options = parser.parse_args()
    totals = {program: collections.Counter() for program in options.programs}
    with tempfile.TemporaryDirectory() as folder:
        for first_kind, first, readers in jobs(folder, options.seeds):
            if first_kind in options.skip:
                continue
            steps = [(first_kind, first, f"{folder}/panel")]
            steps += [(kind, rest + [f"{folder}/panel"], f"{folder}/out") for kind, rest in readers]
            for kind, arguments, output in steps:
                digests = set()
                for program in options.programs:
                    seconds, digest = run(program, arguments, output)
                    totals[program][kind] += seconds
                    digests.add(digest)
                assert len(digests) == 1, f"the programs differ at {kind} of {first}"
                assert digest[0] == 0, f"{kind} of {first} failed"
    for program, times in totals.items():
        parts = ", ".join(f"{kind} {seconds:.3f}" for kind, seconds in times.items())
        print(f"{program}: {sum(times.values()):.3f} s ({parts})")


if __name__ == "__main__":
    main()

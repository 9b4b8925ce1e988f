#!/usr/bin/env python3
"""Runs the hardest borders that are never given up on, some that are, and the longest resized."""
import functools

import program

SYMMETRIES = ["none", "left-right", "top-bottom", "both-mirrors", "half-turn"]

# A command gets ten seconds, unless it's given another limit.
knot = functools.partial(program.knot, seconds=10)


def has_design(width, height, repeat, symmetry):
    if height % 2 == 1:
        return True
    if symmetry == "top-bottom":
        return width % (2 * repeat) != 0
    return width % 2 == 1 or symmetry in ("none", "left-right")


def expect_settled(width, height, repeat, symmetry, options=""):
    args = f"design --size {width}x{height} --repeat {repeat} --symmetry {symmetry} {options}"
    run = knot(args)
    if has_design(width, height, repeat, symmetry):
        assert run.returncode == 0 and f"\nrepeat: {repeat}\n" in run.stdout, (args, run.stderr)
        assert knot("check", run.stdout).returncode == 0, args
    else:
        assert run.returncode == 1 and "no single strand" in run.stderr, (args, run.stderr)


def expect_given_up(args, panel=""):
    run = knot(args, panel, seconds=60)
    assert (run.returncode, run.stdout) == (1, ""), (args, run)
    assert "gave up" in run.stderr and ": try " in run.stderr, (args, run.stderr)
    return run.stderr


for symmetry in SYMMETRIES:
    for width, height in [(200, 4), (200, 5), (199, 4), (195, 5), (192, 4), (180, 5)]:
        for repeat in range(1, 7):
            expect_settled(width, height, repeat, symmetry)
    for width, height, repeat in [(200, 8, 8), (199, 8, 12), (196, 7, 7)]:
        for walls in [0, 500, 9999]:
            expect_settled(width, height, repeat, symmetry, f"--walls {walls}")

puzzle = knot("puzzle --size 200x8 --repeat 12 --missing 99 --decoys 99", seconds=60).stdout
assert knot("solve", puzzle).stdout.startswith("# The only answer.")

# This border has a design, as it did with --walls, but the fewest walls are too hard to settle.
expect_given_up("design --size 200x8 --repeat 8")
dotted = "\n".join([":".join("o" * 200), " ".join(":" * 200)] * 7 + [":".join("o" * 200)])
expect_given_up("solve", "repeat: 8\n" + dotted)

# This panel has a puzzle, as it does with --walls, but it's too large to find one in time.
assert "--walls" in expect_given_up("puzzle --size 300x300 --repeat 2")
assert knot("puzzle --size 300x300 --repeat 2 --walls 300", seconds=60).returncode == 0

# A panel that needs no search gets its design at any size.
expect_settled(1000, 999, 4, "none")

# A long border is resized in a second or so, even if all of it is one motif.
short = knot("design --size 24x5 --repeat 4 --symmetry both-mirrors --walls 80").stdout
long = knot("resize --width 100000", short, seconds=5).stdout
assert knot("check", long).returncode == 0
assert knot("resize --width 24", long, seconds=5).stdout == short
one_motif = long.replace("repeat: 4", "repeat: 100000")
assert knot("resize --width 100000", one_motif, seconds=10).stdout == one_motif

longest = knot("resize --width 1000000", short, seconds=60).stdout
assert longest.splitlines()[3].count("o") == 1_000_000
assert knot("check", longest).returncode == 0

# The widths that a refusal offers are found in a second or so. A tall border takes longest, since
# each cell of width adds most to it, and these have a flaw at every width that's tried above theirs.
for gap, rows, width, advice in [("-", 20000, 1, "no width within 24 of it works"),
                                 ("x", 9973, 2, "try a width of 1")]:
    tall = "symmetry: both-mirrors\nrepeat: 1000\n" + f"\n{gap}\n".join("o" * rows)
    refusal = knot(f"resize --width {width}", tall, seconds=3)
    assert refusal.returncode == 1 and refusal.stderr.endswith(f": {advice}\n"), refusal

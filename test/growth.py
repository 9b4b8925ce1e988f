#!/usr/bin/env python3
"""Checks that the time follows a panel's size, whatever its shape and whatever is asked of it.

Each panel has a box of about 600x600 cells. The yardstick is a wall at every spot of the square,
which keeps the search at work all the way. The slowest job takes about as long as that, and one
that follows the whole frontier or axis at each spot takes many times as long.
"""
import resource
import signal
import sys

from program import knot, output_of

SIDE = 600
MOST_YARDSTICKS = 4


def processor_seconds():
    usage = resource.getrusage(resource.RUSAGE_CHILDREN)
    return usage.ru_utime + usage.ru_stime


def drawing(width, height, has_cell=lambda x, y: True):
    return "".join(" ".join("o" if has_cell(x, y) else " " for x in range(width)) + "\n\n"
                   for y in range(height))


def walls_in(panel):
    rows = [line for line in panel.splitlines() if not line.startswith(("#", "symmetry:"))]
    return sum(row.count("|") + row.count("-") for row in rows)


square = drawing(SIDE, SIDE)
output_of(knot(f"design --walls {2 * SIDE * SIDE}", square, 600))
budget = MOST_YARDSTICKS * processor_seconds()

panels = {
    "square": square,
    "rectangle that's one strand": drawing(SIDE, SIDE - 1),
    "finished design": output_of(knot(f"design --walls {SIDE * SIDE // 3}", square, budget)),
    "windows": drawing(SIDE, SIDE, lambda x, y: x % 8 < 4 or y % 8 < 4),
    "fringe": drawing(SIDE, SIDE, lambda x, y: y < 3 or x % 4 < 3),
    # Nearly all of a strip's spots are near an edge, which is slower, so it's a smaller panel.
    "strip along a mirror": "symmetry: top-bottom\n" + drawing(SIDE * SIDE // 12, 2),
}

too_slow = []


def job(name, args, panel):
    """Returns what a command prints, or None if it's stopped for taking too long."""
    run = knot(args, panel, budget)
    if run.returncode == -signal.SIGKILL:
        too_slow.append(f"{name}: {args}")
        return None
    return output_of(run)


for name, panel in panels.items():
    if design := job(name, "design", panel):
        job(name, f"design --walls {walls_in(design) - walls_in(panel) + 3}", panel)
    if puzzle := job(name, "puzzle", panel):
        job(name, "solve", puzzle)

if too_slow:
    sys.exit(f"These took over {budget:.0f} s:\n" + "\n".join(too_slow))

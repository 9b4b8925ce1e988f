#!/usr/bin/env python3
"""Opens large SVG pictures in librsvg, with its default limits."""
import ctypes
import os
import subprocess
import sys

try:
    rsvg = ctypes.CDLL("librsvg-2.so.2")
except OSError:
    with open(os.environ["SKIP_FILE"], "w") as reason:
        reason.write("librsvg isn't installed")
    sys.exit()

rsvg.rsvg_handle_new_from_file.restype = ctypes.c_void_p


def knot(args, panel=""):
    return subprocess.run([os.environ["PROGRAM"], *args.split()], input=panel.encode(),
                          stdout=subprocess.PIPE, check=True).stdout


def opens(panel):
    with open("picture.svg", "wb") as file:
        file.write(knot("draw --svg", panel))
    handle = rsvg.rsvg_handle_new_from_file(b"picture.svg", None)
    if handle:
        rsvg.g_object_unref(ctypes.c_void_p(handle))
    return handle is not None


def filled(width, height, beside, below):
    """Returns a rectangle that has one mark in each gap of its rows, and another between them."""
    return f"\n{' '.join(below * width)}\n".join([beside.join("o" * width)] * height)


panels = {size: knot(f"design --size {size}").decode() for size in ["120x120", "130x130", "3000x5"]}

# The largest panels that have to open, with the longest paths of each kind, and with the most paths.
for width, height in [(300, 300), (18000, 5), (90000, 1), (2, 45000)]:
    size = f"{width}x{height}"
    panels[f"{size} as one strand"] = knot(f"design --size {size}").decode()
    panels[f"{size} with no crossing"] = knot(f"design --size {size} --walls 180000").decode()
    panels[f"{size} with no wall"] = filled(width, height, " ", " ")
    panels[f"{size} with every wall dotted"] = filled(width, height, ":", "~")
    panels[f"{size} with a strand in each cell"] = filled(width, height, "|", "-")

if refused := [name for name, panel in panels.items() if not opens(panel)]:
    sys.exit("librsvg refuses the pictures of: " + ", ".join(refused))

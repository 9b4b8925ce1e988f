#!/usr/bin/env python3
"""Opens large SVG pictures in librsvg, with its default limits."""
import ctypes
import os
import sys

from program import knot, output_of

try:
    rsvg = ctypes.CDLL("librsvg-2.so.2")
except OSError:
    with open(os.environ["SKIP_FILE"], "w") as reason:
        reason.write("librsvg isn't installed")
    sys.exit()

rsvg.rsvg_handle_new_from_file.restype = ctypes.c_void_p


def opens(panel):
    with open("picture.svg", "w") as file:
        file.write(output_of(knot("draw --svg", panel)))
    handle = rsvg.rsvg_handle_new_from_file(b"picture.svg", None)
    if handle:
        rsvg.g_object_unref(ctypes.c_void_p(handle))
    return handle is not None


def filled(width, height, beside, below):
    """Returns a rectangle that has one mark in each gap of its rows, and another between them."""
    return f"\n{' '.join(below * width)}\n".join([beside.join("o" * width)] * height)


panels = {size: output_of(knot(f"design --size {size}"))
          for size in ["120x120", "130x130", "3000x5"]}

# The largest panels that have to open, with the longest paths of each kind, and with the most paths.
for width, height in [(300, 300), (18000, 5), (90000, 1), (2, 45000)]:
    size = f"{width}x{height}"
    panels[f"{size} as one strand"] = output_of(knot(f"design --size {size}"))
    panels[f"{size} with no crossing"] = output_of(knot(f"design --size {size} --walls 180000"))
    panels[f"{size} with no wall"] = filled(width, height, " ", " ")
    panels[f"{size} with every wall dotted"] = filled(width, height, ":", "~")
    panels[f"{size} with a strand in each cell"] = filled(width, height, "|", "-")

if refused := [name for name, panel in panels.items() if not opens(panel)]:
    sys.exit("librsvg refuses the pictures of: " + ", ".join(refused))

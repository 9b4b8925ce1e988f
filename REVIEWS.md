# Reviews

## 2027-01-09, at 9974083
**No bug found.**

### What I tried
The built program was compared with a model of my own, which isn't committed.
- `design`, `puzzle` and `solve` on 85,000 random panels of up to 14x9, with holes, marks, repeats and
  every symmetry, against trying every choice: refusals, fewest walls, `x`s, named walls and second
  answers. On small panels, puzzles with as many dotted walls as fit had room for no more decoys.
- 20,000 panels of up to 50x50: each design was valid, and `--walls` was exact where that's promised.
- 98,000 runs of `resize`, with pointed ends, holes, cut motifs and repeats wider than the panel. Each
  result went through `design` and `solve` unchanged.
- 10,000 runs on the rectangles that are never given up on. None was, and no design took a second.
- Both drawings of 1,500 panels, and of large ones such as 45000x2, read back for over and under.
- Discs, frames, lattices, combs and strips with each symmetry, and 1000000x5 through every command.
  The slowest run took 45 s.
- CR LF, tabs, UTF-16, a file cut short, two panels in one file, a folder, a full disk, and the
  largest numbers that the options take.

### For the owner to decide
None of these breaks a rule, but each could catch a user out.
1. **`resize` refuses many widths, and doesn't say which would work.** The design for
   examples/border.txt is refused at 17 of the widths from 1 to 22, mostly with just "try another
   width". The ticket names no such refusal. This is the first open question in NOTES.md.
2. **It also refuses a good weave because of its `x`s.** `oxo oxo` with `symmetry: left-right` and
   `repeat: 2` is refused at `--width 5`, although `check` passes the result, `oxo oxo o`. This is the
   second open question.
3. **Shortening a border to one motif or less can lose walls for good, with no warning.** Resize this
   to 2 and then back to 4, and the `|` is gone, though the result still says `repeat: 4` and "One
   strand". The ticket allows that, so keep the original.

       repeat: 4
       o o o o

       o o o o
             |
       o-o o o

4. **A hand-written puzzle is drawn without its copies, but solved with them.** Take three rows of
   three cells with `symmetry: left-right`, and `o:o o` as the first. `draw` shows one dotted wall,
   while the only answer places two, so it can't be solved from the picture. README.md warns of this,
   but `draw` doesn't.
5. **With a repeat, `--walls` can be missed by far.** `design --size 100x100 --repeat 50 --symmetry
   left-right --walls 3000` gives 5,568 walls, where `--seed 2` gives just 3,000. Only the count in the
   comment shows it.
6. **Giving up on a very long border takes longer than README.md's "about three seconds".**
   `design --size 100000x5 --repeat 1000` gives up after 17 s. At 200x8 it takes 2 s.

## 2027-01-09, a second review, at 425bb4a
**No bug found.** The six points above still stand, since the code hasn't changed.

### What I tried
I looked where the first review didn't, with a tracer of my own, which isn't committed.
- Panels built from a known answer, by erasing, dotting or fixing a design's gaps: 3,300 borders of up
  to 120x14 with a repeat, and 170 panels of up to 300x300 with none. No answer was denied. The fewest
  walls stayed the same under another seed, a mirror and, with no repeat, swapping rows and columns.
  `solve` agreed with `design`, and named just the walls that it placed.
- 2,900 puzzles for those panels, against every set of their dotted walls. Each had one answer.
- 346,000 designs and 2,800 puzzles on the rectangles that are never given up on, with random seeds,
  and `--walls` at its extremes. None was given up on, and the slowest took 2 s.
- Mazes, rings, pinholes and diagonal combs of about 700x700, and half-erased and all-dotted designs
  of that size. None took 10 s. Also very tall panels, and repeats just short of the width.
- `--walls` with each symmetry and no repeat, on six rectangles. From the fewest walls to the most, it
  was never missed by more than 2.
- Three SVG pictures as they're painted, one of them by librsvg. The weave, walls and question are right.
- Links, slow and non-blocking pipes, closed input and output, comments that look like rows or
  settings, and the same seed twice.

I didn't try a panel that only just outgrows the machine's memory. 1000000x1000000 ends with 102.

### For the owner to decide
None of these breaks a rule, and each takes a very large panel.
1. **An SVG picture of more than about 10 MB doesn't open in librsvg.** Version 2.54 refuses the
   pictures of `design --size 130x130` and `--size 3000x5` with "XML parse error", and opens 120x120 and
   1000x5. The 130x130 file is well formed, and loads with librsvg's "unlimited" flag. Neither `draw`
   nor README.md warns of it.
2. **`puzzle` advises "a larger panel" when a smaller one is what works.** `puzzle --size 300x300
   --repeat 4` says "found no puzzle", and so did each of five other repeats, with seeds 1 and 2. All
   work at 200x200, and repeat 4 works at 300x300 with `--walls 300`. The message doesn't mention the
   repeat, or that the search has a limit.
3. **`puzzle` can take minutes, with nothing printed meanwhile.** README.md's longest time is 20 s for
   a puzzle, though it explains the first of these.

   | Options | Time | Result |
   |-|-|-|
   | `--size 100000x5 --missing 1000000 --decoys 1000000` | 206 s, beside other jobs | A puzzle |
   | `--size 1000000x5 --repeat 999999` | 136 s | "found no puzzle" |
   | `--size 1000x999 --walls 2` | 52 s, or 9 s with `--missing 1` | A puzzle |

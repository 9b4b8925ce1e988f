# Reviews

## 2027-01-09, at 9974083
**No bug found.**

### What I tried
The built program was compared with a model of my own, which isn't committed.
- `design`, `puzzle` and `solve` on 85,000 random panels of up to 14x9, with holes, marks, repeats and
  every symmetry, against trying every choice: refusals, fewest walls, `x`s, named walls and second
  answers. On small panels, puzzles with as many dotted walls as fit had room for no more decoys.
- 20,000 panels of up to 50x50: each design was valid, and `--walls` was exact where that's promised.
- 98,000 runs of `resize`, with pointed ends, holes, cut motifs and repeats wider than the panel. Each
  result went through `design` and `solve` unchanged.
- 10,000 runs on the rectangles that are never given up on. None was, and no design took a second.
- Both drawings of 1,500 panels, and of large ones such as 45000x2, read back for over and under.
- Discs, frames, lattices, combs and strips with each symmetry, and 1000000x5 through every command.
  The slowest run took 45 s.
- CR LF, tabs, UTF-16, a file cut short, two panels in one file, a folder, a full disk, and the
  largest numbers that the options take.

### For the owner to decide
None of these breaks a rule, but each could catch a user out.
1. **`resize` refuses many widths, and doesn't say which would work.** The design for
   examples/border.txt is refused at 17 of the widths from 1 to 22, mostly with just "try another
   width". The ticket names no such refusal. This is the first open question in NOTES.md.
2. **It also refuses a good weave because of its `x`s.** `oxo oxo` with `symmetry: left-right` and
   `repeat: 2` is refused at `--width 5`, although `check` passes the result, `oxo oxo o`. This is the
   second open question.
3. **Shortening a border to one motif or less can lose walls for good, with no warning.** Resize this
   to 2 and then back to 4, and the `|` is gone, though the result still says `repeat: 4` and "One
   strand". The ticket allows that, so keep the original.

       repeat: 4
       o o o o

       o o o o
             |
       o-o o o

4. **A hand-written puzzle is drawn without its copies, but solved with them.** Take three rows of
   three cells with `symmetry: left-right`, and `o:o o` as the first. `draw` shows one dotted wall,
   while the only answer places two, so it can't be solved from the picture. README.md warns of this,
   but `draw` doesn't.
5. **With a repeat, `--walls` can be missed by far.** `design --size 100x100 --repeat 50 --symmetry
   left-right --walls 3000` gives 5,568 walls, where `--seed 2` gives just 3,000. Only the count in the
   comment shows it.
6. **Giving up on a very long border takes longer than README.md's "about three seconds".**
   `design --size 100000x5 --repeat 1000` gives up after 17 s. At 200x8 it takes 2 s.

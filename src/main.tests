// These tests run the real main on a simulated machine.
import random
import server/scenarios { CommandResult, run_command, start_command }
import ./grid { Point }
import ./model
import ./panel { Mark }
import ./plain/panel_text as plain
import ./samples

fn with_tool(scene: fn()) {
  scenarios.run(main, autostart: false, files: [("square", "o o\n\no o\n")], scene)
}

fn failure(exit_code: u8, message: Str) -> CommandResult {
  CommandResult { exit_code, stderr: "knot: {message}\n" }
}

test "check counts strands, and looks at the symmetry" with scenarios {
  with_tool(() => {
    expect run_command("check", input: "o|o\n\no o").stdout == "one strand, with 1 wall\n"
    expect run_command("check square") == failure(1, "the panel has 2 strands")
    expect run_command("check", input: "symmetry: top-bottom\no|o\n\no o")
      == failure(1, "the panel is one strand, but lacks its top-bottom symmetry")
  })
}

test "check looks at the repeat last, and takes the panel as it's written" with scenarios {
  with_tool(() => {
    lacking = "repeat: 2\no|o o o o o\n\no o o o o o\n"
    expect run_command("check", input: lacking)
      == failure(1, "the panel is one strand, but lacks its repeat of 2")
    expect run_command("check", input: "symmetry: top-bottom\n{lacking}")
      == failure(1, "the panel is one strand, but lacks its top-bottom symmetry")
    expect run_command("check", input: "repeat: 1\no|o o") == failure(1, "the panel has 2 strands")
    expect run_command("check", input: "repeat: 2\no-o:o-oxo").stdout
      == "one strand, with 2 walls\n"
    expect run_command("check", input: "repeat: 3\no-o o o").exit_code == 0
    expect run_command("check", input: "symmetry: quarter-turn\nrepeat: 1\no").exit_code == 0
  })
}

test "a repeat ties the gaps on both sides of a hole, and not the hole's own sides" with scenarios {
  with_tool(() => {
    expect run_command("check", input: "repeat: 1\no-o   o-o\n\n  o o o").exit_code == 0
    expect run_command("check", input: "repeat: 1\no-o   o o\n\n  o o o")
      == failure(1, "the panel is one strand, but lacks its repeat of 1")
  })
}

test "design keeps fixed walls, and prints a panel that passes the check" with scenarios {
  with_tool(() => {
    expect run_command("design --size 3x2").stdout
      == "# One strand, with 0 walls.\nsymmetry: none\no o o\n\no o o\n"
    expect run_command("design --symmetry left-right", input: "o-o o").stdout
      == "# One strand, with 2 walls.\nsymmetry: left-right\no-o-o\n"

    // The turn sorts the nine strands into five sets, and it takes four walls to join two sets.
    design = run_command("design --size 9x9 --symmetry quarter-turn").stdout
    expect run_command("check", input: design).stdout == "one strand, with 16 walls\n"
  })
}

test "design takes a number of walls and a seed" with scenarios {
  with_tool(() => {
    first = run_command("design --size 7x5 --walls 9 --seed 1").stdout
    expect run_command("check", input: first).stdout == "one strand, with 9 walls\n"
    expect run_command("design --size 7x5 --walls 9").stdout == first
    expect run_command("design --size 7x5 --walls 9 --seed 2").stdout != first
    expect run_command("design --size 7x5 --walls -1").exit_code == 2
  })
}

test "design says why there's no design" with scenarios {
  with_tool(() => {
    prefix = "no single strand can weave this panel"
    expect run_command("design", input: "o o|o")
      == failure(1, "{prefix}: the outline or the fixed marks keep one part of it from the rest")
    expect run_command("design square --symmetry half-turn")
      == failure(1, "{prefix}: every weave of it that has that symmetry has several strands")
    expect run_command("design --size 3x2 --symmetry quarter-turn")
      == failure(2, "the outline doesn't have quarter-turn symmetry")
    expect run_command("design --symmetry left-right", input: "o|o-o") == failure(
      2,
      "the mark right of the cell in row 1, column 2 contradicts another, given left-right symmetry",
    )
    expect run_command("design square --size 2x2").exit_code == 2
    expect run_command("design --size {each("0x3", "3", "3x", "2x99999999999")}").exit_code == 2
  })
}

test "design repeats a motif, with the marks that it was given" with scenarios {
  with_tool(() => {
    marked = "repeat: 3\no o|oxo o o o o o o\n  x\no o o o o o o o o o\n"
    expect run_command("design", input: marked).stdout.lines() == [
      "# One strand, with 7 walls.",
      "symmetry: none",
      "repeat: 3",
      "o o|oxo o|oxo o|oxo",
      "| x   | x   | x   |",
      "o o o o o o o o o o",
    ]
    expect run_command("design --size 12x3 --symmetry top-bottom --repeat 2").stdout.lines() == [
      "# One strand, with 10 walls.",
      "symmetry: top-bottom",
      "repeat: 2",
      "o o|o o|o o|o o|o o|o o",
      "",
      "o o o o o o o o o o o o",
      "",
      "o o|o o|o o|o o|o o|o o",
    ]
  })
}

test "--repeat overrides the file's" with scenarios {
  with_tool(() => {
    given = "repeat: 2\no|o o o o o\n\no o o o o o\n"
    expect run_command("design --repeat none", input: given).stdout
      == "# One strand, with 1 wall.\nsymmetry: none\no|o o o o o\n\no o o o o o\n"
    expect run_command("design --repeat 1000000", input: given).stdout
      == "# One strand, with 1 wall.\nsymmetry: none\nrepeat: 1000000\no|o o o o o\n\no o o o o o\n"
    expect run_command("design --size 4x2 --repeat {each("0", "-1", "1000001", "two")}").exit_code
      == 2
  })
}

test "design says why there's no design with a repeat" with scenarios {
  with_tool(() => {
    expect run_command("design --size 24x4 --symmetry top-bottom --repeat 4") == failure(
      1,
      "no single strand can weave this panel: every weave of it that has that repeat and symmetry has several strands",
    )
    expect run_command(
      "design",
      input: "symmetry: left-right\nrepeat: 3\no|oxo o o o o o o\n\no o o o o o o o o\n",
    )
      == failure(
        2,
        "the mark right of the cell in row 1, column 1 contradicts another, given left-right symmetry and a repeat of 3",
      )
    expect run_command("design", input: "repeat: 1\no-oxo") == failure(
      2,
      "the mark right of the cell in row 1, column 1 contradicts another, given a repeat of 1",
    )
    expect run_command("design --size 3x3 --symmetry quarter-turn --repeat {each(1, 3)}")
      == failure(2, "a panel with quarter-turn symmetry can't have a repeat")
  })
}

test "puzzle prints a puzzle that solve has one answer for" with scenarios {
  with_tool(() => {
    made = run_command("puzzle --size 6x5 --missing 2 --decoys 3").stdout
    expect made.starts_with("# Which dotted walls make one strand?\nsymmetry: none\n")
    expect made.lines()[2..].sum(line => line.count(":") + line.count("~")) == 5
    expect run_command("check", input: made) == failure(1, "the panel has 3 strands")
    answer = run_command("solve", input: made).stdout
    expect answer.starts_with("# The only answer.") and answer.count("# Place") == 2
    expect run_command("check", input: answer).exit_code == 0

    expect run_command("puzzle --size 4x1") == failure(
      1,
      "found no puzzle: try another seed, another number of walls, fewer fixed marks or a larger panel",
    )
    expect run_command("puzzle --size 6x5 --missing 0").exit_code == 2
  })
}

test "puzzle prints a repeating puzzle that solve has one answer for" with scenarios {
  with_tool(() => {
    made = run_command("puzzle --size 24x3 --repeat 4").stdout
    expect made.starts_with(
      "# Which dotted walls make one strand, repeating every 4 columns?\nsymmetry: none\nrepeat: 4\n"
    )
    answer = run_command("solve", input: made).stdout
    expect answer.starts_with("# The only answer.") and answer.contains("\nrepeat: 4\n")
    expect run_command("check", input: answer).exit_code == 0

    for size in ["4x1", "9x1"] {
      expect run_command("puzzle --size {size} --repeat 2") == run_command("puzzle --size 4x1")
    }

    expect run_command("puzzle --size 24x4 --symmetry top-bottom --repeat 4").stderr
      .contains("no single strand")
    expect run_command("puzzle --size 5x5 --symmetry quarter-turn --repeat 2").exit_code == 2
    expect run_command("puzzle --size 9x5 --repeat 9").stdout.lines()[3..]
      == run_command("puzzle --size 9x5").stdout.lines()[2..]
  })
}

test "solve names the missing walls" with scenarios {
  with_tool(() => {
    expect run_command("solve", input: "o o\n  ~\no o").stdout.lines() == [
      "# The only answer.",
      "# Place the wall below the cell in row 1, column 2.",
      "# One strand, with 1 wall.",
      "symmetry: none",
      "o o",
      "  -",
      "o o",
    ]
    expect run_command("solve", input: "o:o\n\no:o").stdout.starts_with("# One of several answers.")
    expect run_command("solve square").exit_code == 1
  })
}

test "solve blames the dotted walls, and not the panel, if there's no answer" with scenarios {
  with_tool(() => {
    expect run_command("solve square") == failure(1, "no set of the dotted walls makes one strand")
    expect run_command("solve", input: "symmetry: top-bottom\no:o\n\no o")
      == failure(1, "no set of the dotted walls makes one strand, with top-bottom symmetry")
  })
}

test "solve names every copy along the repeat, but not those of a solid wall" with scenarios {
  with_tool(() => {
    given = "symmetry: left-right\nrepeat: 3\no o o~o o o o o o\n\no~o~o-o o o o o o\n"
    expect run_command("solve", input: given).stdout.lines() == [
      "# The only answer.",
      "# Place the wall right of the cell in row 1, column 3.",
      "# Place the wall right of the cell in row 1, column 6.",
      "# One strand, with 4 walls.",
      "symmetry: left-right",
      "repeat: 3",
      "o o o-o o o-o o o",
      "",
      "o o o-o o o-o o o",
    ]
  })
}

test "solve takes only a set that repeats" with scenarios {
  with_tool(() => {
    dotted = "o o o o\n~\no o o o\n"
    expect run_command("solve", input: dotted).exit_code == 0
    expect run_command("solve", input: "repeat: 1\n{dotted}")
      == failure(1, "no set of the dotted walls makes one strand, repeating every column")
    expect run_command("solve", input: "repeat: 9\nsymmetry: quarter-turn\no")
      == failure(2, "a panel with quarter-turn symmetry can't have a repeat")
  })
}

test "resize makes a border longer or shorter" with scenarios {
  with_tool(() => {
    scenarios.write_file(
      "border.txt",
      "# One strand, with 6 walls.\nsymmetry: none\nrepeat: 3\no o o o o o o o o\n  |     |     |\no o o o o o o o o\n\no-o o o-o o o-o o\n",
    )
    expect run_command("resize --width 13 border.txt").stdout.lines() == [
      "# One strand, with 8 walls.",
      "symmetry: none",
      "repeat: 3",
      "o o o o o o o o o o o o o",
      "  |     |     |     |",
      "o o o o o o o o o o o o o",
      "",
      "o-o o o-o o o-o o o-o o o",
    ]
    marked = "repeat: 3\no o|oxo o|oxo o|oxo\n| x   | x   | x   |\no o o o o o o o o o\n"
    expect run_command("resize --width 5", input: marked).stdout
      == "# One strand, with 3 walls.\nsymmetry: none\nrepeat: 3\no o|oxo o\n| x   | x\no o o o o\n"
    one_motif = "repeat: 4\no o o o\n\no o o o\n      |\no-o o o\n"
    expect run_command("resize --width 12", input: one_motif).stdout.lines() == [
      "# One strand, with 6 walls.",
      "symmetry: none",
      "repeat: 4",
      "o o o o o o o o o o o o",
      "",
      "o o o o o o o o o o o o",
      "      |       |       |",
      "o-o o o o-o o o o-o o o",
    ]
  })
}

test "resize copies the marks first, and keeps pointed ends" with scenarios {
  with_tool(() => {
    pointed = "symmetry: left-right\nrepeat: 4\n  o o o o o o o\n        x\no o|o|o o o o o o\n  |\n  o o o o o o o\n"
    expect run_command("resize --width 13", input: pointed).stdout.lines() == [
      "# One strand, with 12 walls.",
      "symmetry: left-right",
      "repeat: 4",
      "  o o o o o o o o o o o",
      "        x       x",
      "o o|o|o o o|o|o o o|o|o o",
      "  |   |   |   |   |   |",
      "  o o o o o o o o o o o",
    ]
  })
}

const too_short = "knot: warning: at that width the border is too short for the whole motif\n"

test "resize warns if the new border has no gap for one of my walls" with scenarios {
  with_tool(() => {
    one_motif = "repeat: 4\no o o o\n\no o o o\n      |\no-o o o\n"
    expect run_command("resize --width 2", input: one_motif) == CommandResult {
      stdout: "# One strand, with 1 wall.\nsymmetry: none\nrepeat: 4\no o\n\no o\n\no-o\n",
      stderr: too_short,
    }
  })
}

test "it warns for a lost x or mirror image too, but not for a lost blank or repeat"
    with scenarios {
  with_tool(() => {
    for (given, stderr) in [
      ("repeat: 3\no oxo", too_short),
      ("repeat: 4\nsymmetry: left-right\no-o o o", too_short),
      ("repeat: 3\no-o o", ""),
      ("repeat: 2\no o o-o", ""),
    ] {
      outcome = run_command("resize --width 2", input: given)
      expect outcome.exit_code == 0 and outcome.stderr == stderr
    }
  })
}

// Rule 8.
test "resize warns just if resizing back wouldn't bring back all my marks" (seed: u32)
    with scenarios {
  set_time_limit(120s)
  var rng = random.new(seed)
  var text = plain.print(samples.ragged_border(edit rng))
  with_tool(() => {
    designed = run_command("design --walls {rng.below(12)}", input: text)
    if designed.exit_code == 0 and rng.chance(0.5) { text = designed.stdout }
    given = plain.parse(text)
    old_width = given.outline.width
    for width in 1..=old_width + 2 {
      outcome = run_command("resize --width {width}", input: text)
      if outcome.exit_code != 0 {
        expect not outcome.stderr.contains("warning")
        continue
      }

      is_whole =
        model.resized(plain.parse(outcome.stdout), old_width) == model.resized(given, old_width)
      expect outcome.stderr == if is_whole { "" } else { too_short }
    }
  })
}

test "resize says what's wrong with its input" with scenarios {
  with_tool(() => {
    expect run_command("resize --width 5", input: "o o o\n\no o o\n")
      == failure(2, "the panel has no repeat: give its motif's width in a line such as repeat: 4")
    expect run_command("resize --width 11", input: "repeat: 3\no o:o o o\n\no o o o o\n")
      == failure(
        2,
        "the wall right of the cell in row 1, column 2 is dotted: make it solid, or leave it out",
      )
    expect run_command(
      "resize --width 9",
      input: "repeat: 2\no o o o o\n\no o   o o\n\no o o o o\n",
    ) == failure(2, "row 2 is empty or has a hole in it")
    expect run_command(
      "resize --width 2",
      input: "repeat: 4\n  o o o\n\no o|o|o o\n  |   |\n  o o o\n",
    ) == failure(2, "that's too narrow: it takes a width of 3 to leave a cell in every row")
    for options in ["", "--width 0", "--width -1", "--width 1000001", "--width two"] {
      expect run_command("resize {options}", input: "repeat: 1\no o").exit_code == 2
    }
  })
}

test "resize takes as bad input whatever design does" with scenarios {
  with_tool(() => {
    given = each(
      "repeat: 1\no o|",
      "repeat: 2\no o-o oxo",
      "repeat: 9\nsymmetry: left-right\no|o-o",
      "repeat: 2\nsymmetry: left-right\no o\n\no",
      "repeat: 3\nsymmetry: quarter-turn\no",
    )
    refusal = run_command("design", input: given)
    expect refusal.exit_code == 2 and run_command("resize --width 2", input: given) == refusal
  })
}

// Rules 1, 4 and 7.
test "resize refuses a width at which the motif would break a rule" with scenarios {
  with_tool(() => {
    expect run_command("resize --width 4", input: "repeat: 3\no o o\n\no o o")
      == failure(1, "at that width the border would have 2 strands: try a width of 3 or 5")
    expect run_command("resize --width 2", input: "repeat: 1\no o\n\n  o o")
      == failure(1, "at that width the border would have 2 strands: try a width of 3")
    expect run_command("resize --width 5", input: "symmetry: left-right\nrepeat: 3\no o-o o")
      == failure(
        1,
        "at that width the border would lack its left-right symmetry: try a width of 4 or 7",
      )
    expect run_command("resize --width 5", input: "symmetry: half-turn\nrepeat: 3\no oxo o")
      == failure(
        1,
        "at that width half-turn symmetry would fix crossings that you left open: try a width of 4 or 7",
      )
  })
}

test "a refusal to resize ends with the nearest widths that work" with scenarios {
  with_tool(() => {
    border = """
      # One strand, with 16 walls.
      symmetry: left-right
      repeat: 4
        o o o o o o o o o o o o o o o
              x       x       x
      o o|o|o o o|o|o o o|o|o o o|o|o o
        |   |   |   |   |   |   |   |
        o o o o o o o o o o o o o o o
      """
    expect run_command("resize --width 7", input: border)
      == failure(1, "at that width the border would have 3 strands: try a width of 5 or 9")
    expect run_command("resize --width 5", input: "symmetry: left-right\nrepeat: 2\noxo oxo\n")
      == failure(
        1,
        "at that width left-right symmetry would fix crossings that you left open: try a width of 4 or 6",
      )
  })
}

fn advice_at(width: Int, border: Str) -> Text {
  refusal = run_command("resize --width {width}", input: border)
  expect refusal.exit_code == 1 and refusal.stdout == ""
  refusal.stderr.trim_end().cut_last(':').1?.trim_start() else panic("a refusal has advice")
}

test "a refusal looks just 24 cells each way" with scenarios {
  with_tool(() => {
    // This is only symmetric at widths of 1, 2 and 30.
    border = "symmetry: left-right\nrepeat: 100\no-{"o ".repeat(28)}o"
    expect advice_at(5, border) == "try a width of 2"
    expect advice_at(6, border) == "try a width of 2 or 30"
    expect advice_at(26, border) == "try a width of 2 or 30"
    expect advice_at(27, border) == "try a width of 30"
    expect advice_at(54, border) == "try a width of 30"
    expect advice_at(55, border) == "no width within 24 of it works"
  })
}

test "a refusal offers no widths if the old or the new border is over 20,000 cells" with scenarios {
  set_time_limit(120s)
  with_tool(() => {
    expect advice_at(10_000, "repeat: 1\no\n\no") == "try a width of 9999 or 10001"
    expect advice_at(10_002, "repeat: 1\no\n\no") == "try another width"
    expect advice_at(2, "repeat: 1\n{"{"o ".repeat(10_000)}\n\n".repeat(2)}")
      == "try a width of 1 or 3"
    expect advice_at(2, "repeat: 1\n{"{"o ".repeat(10_001)}\n\n".repeat(2)}") == "try another width"
    mirrored = "symmetry: left-right\nrepeat: 3\no o{each("-", "x")}o o"
    expect advice_at(20_000, mirrored) == "try a width of 19999 or 20002"
    expect advice_at(20_001, mirrored) == "try a width that differs from 4 by a multiple of 3"
  })
}

// Rule 9.
test "each width that a refusal offers works, and no nearer one does" (seed: u32) with scenarios {
  set_time_limit(120s)
  var rng = random.new(seed)
  var text = plain.print(samples.ragged_border(edit rng))
  with_tool(() => {
    designed = run_command("design --walls {rng.below(12)}", input: text)
    if designed.exit_code == 0 and rng.chance(0.7) { text = designed.stdout }
    widths = List.filled_by(30 + 24, at => at + 1)
    outcomes = Map.of(widths, width => (width, run_command("resize --width {width}", input: text)))
    working = widths.filter(width => outcomes[width].exit_code == 0)
    for refused in widths[..30].filter(width => outcomes[width].exit_code == 1) {
      narrower = working.filter(width => refused - 24 <= width < refused).last_items(1).list()
      wider = working.filter(width => refused < width <= refused + 24).first_items(1).list()
      advice = match narrower + wider {
        [] => "no width within 24 of it works"
        offered => "try a width of {offered.map(width => "{width}").join(" or ")}"
      }

      expect outcomes[refused].stderr.ends_with(": {advice}\n")
    }
  })
}

// Rules 1, 4, 7 and 8.
test "resize prints the model's border just if that's a design, which can be passed on" (seed: u32)
    with scenarios {
  set_time_limit(120s)
  var rng = random.new(seed)
  var text = plain.print(samples.ragged_border(edit rng))
  with_tool(() => {
    designed = run_command("design --walls {rng.below(12)}", input: text)
    if designed.exit_code == 0 and rng.chance(0.7) { text = designed.stdout }
    for width in rng.sample(List.filled_by(20, at => at + 1), 4) {
      outcome = run_command("resize --width {width}", input: text)
      border = model.resized(plain.parse(text), width) else {
        expect outcome.exit_code == 2 and outcome.stdout == ""
        continue
      }

      if not model.is_finished(border) {
        expect outcome.exit_code == 1 and outcome.stdout == ""
        continue
      }

      walls = model.walls_in(model.choices_in(border.as_drawn())).with_noun("wall", "walls")
      printed = CommandResult { stdout: "# One strand, with {walls}.\n{plain.print(border)}" }
      warning = if model.loses_marks(plain.parse(text), border) { too_short } else { "" }
      expect outcome == CommandResult { ..printed, stderr: warning }
      expect run_command("check", input: outcome.stdout).exit_code == 0
      for command in ["design", "resize --width {width}"] {
        expect run_command(command, input: outcome.stdout) == printed
      }
    }
  })
}

// Rule 5, for what the user is told.
test "no command says that a panel can't be woven if it can" (seed: u32) with scenarios {
  var rng = random.new(seed)
  panel = samples.random_panel(edit rng, 4, 4)
  if model.all_designs(panel).is_empty() { return }
  with_tool(
    () => for command in ["design", "puzzle", "solve", "draw", "check"] {
      expect not run_command(command, input: plain.print(panel)).stderr.contains("can weave")
    }
  )
}

test "a fixed crossing survives a second design" with scenarios {
  with_tool(() => {
    first = run_command("design", input: "o oxo\n\no o o\n").stdout
    expect first == "# One strand, with 0 walls.\nsymmetry: none\no oxo\n\no o o\n"
    second = run_command("design --walls 1", input: first).stdout
    expect second.starts_with("# One strand, with 1 wall.") and second.lines()[2].ends_with("oxo")
  })
}

test "design prints an x wherever the copied marks allow only a crossing" with scenarios {
  with_tool(() => {
    expect run_command("design --symmetry left-right", input: "o o o o\nx\no o o o\n").stdout
      == "# One strand, with 3 walls.\nsymmetry: left-right\no o-o o\nx | | x\no o o o\n"
    turned = "symmetry: quarter-turn\no o o\n  x\no o o\n\no o o\n"
    expect run_command("design --seed 2", input: turned).stdout
      == "# One strand, with 4 walls.\nsymmetry: quarter-turn\no-o o\n  x |\noxoxo\n| x\no o-o\n"
    expect run_command("design", input: "symmetry: left-right\no:o~o\n  ~\no o o\n").stdout
      == "# One strand, with 0 walls.\nsymmetry: left-right\noxoxo\n\no o o\n"
  })
}

test "puzzle prints the fixed crossings, with their copies" with scenarios {
  with_tool(() => {
    given = "symmetry: left-right\no o o o o\n    x\no oxo o o\n\no o o o o\n\no o o o o\n"
    expect run_command("puzzle --missing 1 --decoys 1", input: given).stdout.lines() == [
      "# Which dotted walls make one strand, with left-right symmetry?",
      "symmetry: left-right",
      "o~o o o~o",
      "    x",
      "o oxoxo o",
      "  | | |",
      "o o o o o",
      "    ~",
      "o o o o o",
    ]
  })
}

test "solve prints the fixed crossings, and a space for a blank or an unused wall" with scenarios {
  with_tool(() => {
    expect run_command("solve", input: "oxo\n~ :\no o\n").stdout.lines() == [
      "# One of several answers.",
      "# Place the wall below the cell in row 1, column 2.",
      "# One strand, with 1 wall.",
      "symmetry: none",
      "oxo",
      "  |",
      "o o",
    ]
    mirrored = "symmetry: left-right\noxo o o\n\no o:o o\n\no o o o\n"
    expect run_command("solve", input: mirrored).stdout.lines() == [
      "# The only answer.",
      "# One strand, with 0 walls.",
      "symmetry: left-right",
      "oxo oxo",
      "",
      "o o o o",
      "",
      "o o o o",
    ]
  })
}

fn spots_with_x(panel: Panel) -> List<Point> {
  panel.outline.inner_spots().filter(spot => panel.mark_at(spot) is :crossing)
}

// Rule 7. A spot with an x has no wall and no dotted wall.
test "however often a panel is passed on, it has an x just where the first marks fixed one" (
  seed: u32,
) with scenarios {
  set_time_limit(120s)
  var rng = random.new(seed)
  panel = samples.mixed_panel(edit rng, 7)
  var text = plain.print(panel)
  with_tool(
    () => for _ in 0..5 {
      options = "--walls {rng.below(12)} --seed {rng.below(100)}"
      command = ["design {options}", "puzzle {options}", "solve"][rng.below(3)]
      outcome = run_command(command, input: text)
      if outcome.exit_code == 1 { continue }
      expect outcome.exit_code == 0
      text = outcome.stdout
      expect spots_with_x(plain.parse(text)) == model.fixed_crossings(panel)
    }
  )
}

test "a border that's passed on keeps its repeat, and every copy of its fixed crossings" (seed: u32)
    with scenarios {
  set_time_limit(120s)
  var rng = random.new(seed)
  var panel = samples.blank_border(edit rng, 9, 3)
  for spot in rng.sample(panel.outline.inner_spots(), 3) {
    panel.mark(spot, [Mark.crossing, :dotted_flat, :dotted_upright][rng.below(3)])
  }

  // A sample may have an empty column at each end, which its text doesn't.
  var text = plain.print(panel)
  panel = plain.parse(text)
  with_tool(
    () => for _ in 0..4 {
      command = ["design", "design --walls {rng.below(12)}", "puzzle", "solve"][rng.below(4)]
      outcome = run_command(command, input: text)
      if outcome.exit_code == 1 { continue }
      expect outcome.exit_code == 0
      text = outcome.stdout
      expect plain.parse(text).repeat == panel.repeat
      expect spots_with_x(plain.parse(text)) == model.fixed_crossings(panel)
    }
  )
}

test "an x is drawn and checked as any other crossing is" (seed: u32) with scenarios {
  var rng = random.new(seed)
  panel = samples.mixed_panel(edit rng, 7)
  with_tool(
    () => for command in ["draw", "draw --svg", "check"] {
      // In a puzzle's picture, a blank gap would take a copy where an x doesn't.
      var given = copy panel
      if command != "check" and panel.has_dotted_walls() { given.symmetry = :asymmetric }
      text = plain.print(given)
      expect run_command(command, input: text)
        == run_command(command, input: text.replace("x", " "))
    }
  )
}

test "draw prints the weave" with scenarios {
  with_tool(() => {
    expect run_command("draw square --svg").stdout.starts_with("<svg ")
    expect run_command("draw", input: "o")
      == CommandResult { stdout: "  ─\n \u{2571} \u{2572}\n│   │\n \u{2572} \u{2571}\n  ─\n" }
  })
}

// Returns the lines that `draw` prints, with plain slashes for the diagonals.
fn sketched(panel: Str) -> List<Text> {
  drawing = run_command("draw", input: panel).stdout
  drawing.replace("\u{2572}", `\`).replace("\u{2571}", "/").lines().map(line => "{line}")
}

test "a puzzle is drawn with the copies of its marks" with scenarios {
  with_tool(() => {
    expect sketched("symmetry: left-right\no:o o\n\no o o\n\no o o\n") == [
      `  ─   ─   ─`,
      ` / \ / \ / \`,
      `│   ┇   ┇   │`,
      ` \ / \ / \ /`,
      `  \   \   \`,
      ` / \ / \ / \`,
      `│   /   /   │`,
      ` \ / \ / \ /`,
      `  \   \   \`,
      ` / \ / \ / \`,
      `│   /   /   │`,
      ` \ / \ / \ /`,
      `  ─   ─   ─`,
      `Which dotted walls make one strand, with left-right symmetry?`,
    ]
    expect sketched("repeat: 3\no o|o o o o o o o\n  ~\no o o o o o o o o\n\no o o o o o o o o\n")
      == [
        `  ─   ─   ─   ─   ─   ─   ─   ─   ─`,
        ` / \ / \ / \ / \ / \ / \ / \ / \ / \`,
        `│   /   ┃   /   /   ┃   /   /   ┃   │`,
        ` \ / \ / \ / \ / \ / \ / \ / \ / \ /`,
        `  \   ┅   \   \   ┅   \   \   ┅   \`,
        ` / \ / \ / \ / \ / \ / \ / \ / \ / \`,
        `│   /   /   /   /   /   /   /   /   │`,
        ` \ / \ / \ / \ / \ / \ / \ / \ / \ /`,
        `  \   \   \   \   \   \   \   \   \`,
        ` / \ / \ / \ / \ / \ / \ / \ / \ / \`,
        `│   /   /   /   /   /   /   /   /   │`,
        ` \ / \ / \ / \ / \ / \ / \ / \ / \ /`,
        `  ─   ─   ─   ─   ─   ─   ─   ─   ─`,
        `Which dotted walls make one strand, repeating every 3 columns?`,
      ]
  })
}

test "a dotted wall is drawn as it's written, even if a copy makes it solid" with scenarios {
  with_tool(() => {
    expect sketched("repeat: 2\no:o o|o o o\n\no o~o o o o\n") == [
      `  ─   ─   ─   ─   ─   ─`,
      ` / \ / \ / \ / \ / \ / \`,
      `│   ┇   /   ┃   /   ┃   │`,
      ` \ / \ / \ / \ / \ / \ /`,
      `  \   \   \   \   \   \`,
      ` / \ / \ / \ / \ / \ / \`,
      `│   /   ┅   /   ┅   /   │`,
      ` \ / \ / \ / \ / \ / \ /`,
      `  ─   ─   ─   ─   ─   ─`,
      `Which dotted walls make one strand, repeating every 2 columns?`,
    ]
  })
}

test "a panel with no dotted wall is drawn as it's written" with scenarios {
  with_tool(() => {
    (terms, drawn) = (each("symmetry: left-right", "repeat: 1"), "o|o oxo o\n")
    for command in ["draw", "draw --svg"] {
      expect run_command(command, input: "{terms}\n{drawn}") == run_command(command, input: drawn)
    }
  })
}

test "draw refuses a puzzle that solve takes as bad input" with scenarios {
  with_tool(() => {
    given = each(
      "symmetry: left-right\no:o-o\n\no o o\n",
      "repeat: 1\no:o|oxo",
      "symmetry: half-turn\no:o\n\no",
      "repeat: 9\nsymmetry: quarter-turn\no:o\n\no o",
    )
    refusal = run_command("solve", input: given)
    expect refusal.exit_code == 2
    for command in ["draw", "draw --svg"] {
      expect run_command(command, input: given) == refusal
      expect run_command(command, input: given.replace(":o", "|o")).exit_code == 0
    }
  })
}

fn walls_in_sketch(drawing: Str) -> Map<Point, Mark> {
  var walls = Map<Point, Mark>()
  for row, line in drawing.lines() {
    for column, symbol in line.char_list() {
      walls[Point { x: column / 2, y: row / 2 }] = match symbol {
        '━' => :flat
        '┃' => :upright
        '┅' => :dotted_flat
        '┇' => :dotted_upright
        else => continue
      }
    }
  }

  walls
}

// A solid wall is a gray line, and a dotted one is red. A half cell is 24 pixels.
fn walls_in_svg(picture: Str) -> Map<Point, Mark> {
  var walls = Map<Point, Mark>()
  for element in picture.lines() {
    is_dotted = element.contains("#b3122b")
    if not is_dotted and not element.contains("#b9ab8e") { continue }
    for line in (element.split('"').get(1) else panic("a path has data")).split('M') {
      [left, top, right, bottom] =
        line.replace("L", ",").split(',').filter_map(number => number.to_float()) else continue
      [x, y] = [left + right, top + bottom].filter_map(sum => (sum / 48.0).round().to_int())
        else panic("not a line: {line}")
      walls[Point { x, y }] = if top == bottom {
        if is_dotted { :dotted_flat } else { :flat }
      } else {
        if is_dotted { :dotted_upright } else { :upright }
      }
    }
  }

  walls
}

// Rule 10.
test "both pictures of any puzzle show its answer's walls, dotted just if they're to be placed" (
  seed: u32,
) with scenarios {
  set_time_limit(120s)
  var rng = random.new(seed)
  text = plain.print(samples.handwritten_puzzle(edit rng))
  with_tool(() => {
    solved = run_command("solve", input: text)
    (sketched, painted) = (run_command("draw", input: text), run_command("draw --svg", input: text))
    if solved.exit_code == 2 {
      expect sketched == solved and painted == solved
      return
    }

    shown = walls_in_sketch(sketched.stdout)
    expect walls_in_svg(painted.stdout) == shown
    if solved.exit_code == 0 {
      for (spot, wall) in plain.parse(solved.stdout).marked_spots() {
        if wall is :crossing { continue }
        dotted: Mark = if wall is :flat { :dotted_flat } else { :dotted_upright }
        is_named = solved.stdout.contains("# Place the wall {spot.describe()}.")
        expect shown.get(spot) == if is_named { dotted } else { wall }
      }
    }

    expect shown == model.pictured_walls(plain.parse(text))
  })
}

test "a puzzle's text drawing says which symmetry the answer has" with scenarios {
  with_tool(() => {
    made = run_command("puzzle --size 7x5 --symmetry left-right").stdout
    expect run_command("draw", input: made).stdout
      .ends_with("\nWhich dotted walls make one strand, with left-right symmetry?\n")
  })
}

test "a drawing asks for the repeat after the symmetry" with scenarios {
  with_tool(() => {
    drawn = "symmetry: left-right\no o~o o\n:     :\no o o o\n"
    expect run_command("draw", input: "repeat: 3\n{drawn}").stdout
      == run_command("draw", input: drawn).stdout.replace("?", ", repeating every 3 columns?")
    expect run_command("draw", input: "repeat: 3\n{drawn}").stdout.ends_with(
      "\nWhich dotted walls make one strand, with left-right symmetry, repeating every 3 columns?\n"
    )
    expect run_command("draw --svg", input: "repeat: 1\no:o o").stdout
      .contains(">Which dotted walls make one strand, repeating every column?</text>")
  })
}

// Rule 6, for someone who knows only what they're shown.
test "however a puzzle is shown, it has one answer on the terms that it states" with scenarios {
  with_tool(() => {
    made = run_command("puzzle --size 9x9 --symmetry {each(Symmetry.all)}").stdout
    drawings = ["draw", "draw --svg"].map(command => run_command(command, input: made).stdout)
    for shown in drawings + [made] {
      stated = Symmetry.all.first_where(symmetry => shown.contains(symmetry.word + " symmetry"))
      var as_shown = panel_text.parse(made)
      as_shown.symmetry = stated else :asymmetric
      expect puzzle.solve(as_shown).is_only_one
    }
  })
}

test "bad input ends with 2" with scenarios {
  with_tool(() => {
    expect run_command("check x") == failure(2, "\"x\": no such file or folder")
    expect run_command("check") == failure(2, "the panel has no cells: draw each as an o")
    expect run_command("check", input: "o o|")
      == failure(2, "line 1, column 4: a mark must be right between two cells")
    expect run_command("weave").exit_code == 2
  })
}

test "a reader that goes away ends the tool with 141" with scenarios {
  with_tool(() => {
    scenarios.write_file("cell", "o")
    process = start_command("check cell")
    process.close_output()
    expect process.wait_for_exit(1m) == 141
  })
}

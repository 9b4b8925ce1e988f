import random
import server/scenarios { CommandResult, run_command }
import /src/model
import /src/plain/panel_text as plain
import /src/samples
import ./tool { failure, with_tool }

test "resize makes a border longer or shorter" with scenarios {
  with_tool(() => {
    scenarios.write_file(
      "border.txt",
      "# One strand, with 6 walls.\nsymmetry: none\nrepeat: 3\no o o o o o o o o\n  |     |     |\no o o o o o o o o\n\no-o o o-o o o-o o\n",
    )
    expect run_command("resize --width 13 border.txt").stdout.lines() == [
      "# One strand, with 8 walls.",
      "symmetry: none",
      "repeat: 3",
      "o o o o o o o o o o o o o",
      "  |     |     |     |",
      "o o o o o o o o o o o o o",
      "",
      "o-o o o-o o o-o o o-o o o",
    ]
    marked = "repeat: 3\no o|oxo o|oxo o|oxo\n| x   | x   | x   |\no o o o o o o o o o\n"
    expect run_command("resize --width 5", input: marked).stdout
      == "# One strand, with 3 walls.\nsymmetry: none\nrepeat: 3\no o|oxo o\n| x   | x\no o o o o\n"
    one_motif = "repeat: 4\no o o o\n\no o o o\n      |\no-o o o\n"
    expect run_command("resize --width 12", input: one_motif).stdout.lines() == [
      "# One strand, with 6 walls.",
      "symmetry: none",
      "repeat: 4",
      "o o o o o o o o o o o o",
      "",
      "o o o o o o o o o o o o",
      "      |       |       |",
      "o-o o o o-o o o o-o o o",
    ]
  })
}

test "resize copies the marks first, and keeps pointed ends" with scenarios {
  with_tool(() => {
    pointed = "symmetry: left-right\nrepeat: 4\n  o o o o o o o\n        x\no o|o|o o o o o o\n  |\n  o o o o o o o\n"
    expect run_command("resize --width 13", input: pointed).stdout.lines() == [
      "# One strand, with 12 walls.",
      "symmetry: left-right",
      "repeat: 4",
      "  o o o o o o o o o o o",
      "        x       x",
      "o o|o|o o o|o|o o o|o|o o",
      "  |   |   |   |   |   |",
      "  o o o o o o o o o o o",
    ]
  })
}

const too_short = "knot: warning: at that width the border is too short for the whole motif\n"

test "resize warns if the new border has no gap for one of my walls" with scenarios {
  with_tool(() => {
    one_motif = "repeat: 4\no o o o\n\no o o o\n      |\no-o o o\n"
    expect run_command("resize --width 2", input: one_motif) == CommandResult {
      stdout: "# One strand, with 1 wall.\nsymmetry: none\nrepeat: 4\no o\n\no o\n\no-o\n",
      stderr: too_short,
    }

    mirrored = "repeat: 4\nsymmetry: left-right\no-o o o\n"
    expect run_command("resize --width 2", input: mirrored) == CommandResult {
      stdout: "# One strand, with 1 wall.\nsymmetry: left-right\nrepeat: 4\no-o\n",
      stderr: too_short,
    }
  })
}

test "it warns for a lost x or mirror image too, but not for a lost blank or repeat"
    with scenarios {
  with_tool(() => {
    for (given, stderr) in [
      ("repeat: 3\no oxo", too_short),
      ("repeat: 4\nsymmetry: left-right\no-o o o", too_short),
      ("repeat: 3\no-o o", ""),
      ("repeat: 2\no o o-o", ""),
    ] {
      outcome = run_command("resize --width 2", input: given)
      expect outcome.exit_code == 0 and outcome.stderr == stderr
    }
  })
}

// Returns a border as it was written, or for about that share of those that have a design, as
// `design` prints it.
fn random_border(edit rng: random.Rng, designed_share: F64) -> Text {
  written = plain.print(samples.ragged_border(edit rng))
  designed = run_command("design --walls {rng.below(12)}", input: written)
  if designed.exit_code == 0 and rng.chance(designed_share) { designed.stdout } else { written }
}

// Rule 8.
test "resize warns just if resizing back wouldn't bring back all my marks" (seed: u32)
    with scenarios {
  set_time_limit(120s)
  var rng = random.new(seed)
  with_tool(() => {
    text = random_border(edit rng, designed_share: 0.5)
    given = plain.parse(text)
    old_width = given.outline.width
    for width in 1..=old_width + 2 {
      outcome = run_command("resize --width {width}", input: text)
      if outcome.exit_code != 0 {
        expect not outcome.stderr.contains("warning")
        continue
      }

      is_whole =
        model.resized(plain.parse(outcome.stdout), old_width) == model.resized(given, old_width)
      expect outcome.stderr == if is_whole { "" } else { too_short }
    }
  })
}

test "resize says what's wrong with its input" with scenarios {
  with_tool(() => {
    expect run_command("resize --width 5", input: "o o o\n\no o o\n")
      == failure(2, "the panel has no repeat: give its motif's width in a line such as repeat: 4")
    expect run_command("resize --width 11", input: "repeat: 3\no o:o o o\n\no o o o o\n")
      == failure(
        2,
        "the wall right of the cell in row 1, column 2 is dotted: make it solid, or leave it out",
      )
    expect run_command(
      "resize --width 9",
      input: "repeat: 2\no o o o o\n\no o   o o\n\no o o o o\n",
    ) == failure(2, "row 2 is empty or has a hole in it")
    expect run_command(
      "resize --width 2",
      input: "repeat: 4\n  o o o\n\no o|o|o o\n  |   |\n  o o o\n",
    ) == failure(2, "that's too narrow: it takes a width of 3 to leave a cell in every row")
    for options in ["", "--width 0", "--width -1", "--width 1000001", "--width two"] {
      expect run_command("resize {options}", input: "repeat: 1\no o").exit_code == 2
    }
  })
}

test "resize takes as bad input whatever design does" with scenarios {
  with_tool(() => {
    given = each(
      "repeat: 1\no o|",
      "repeat: 2\no o-o oxo",
      "repeat: 9\nsymmetry: left-right\no|o-o",
      "repeat: 2\nsymmetry: left-right\no o\n\no",
      "repeat: 3\nsymmetry: quarter-turn\no",
    )
    refusal = run_command("design", input: given)
    expect refusal.exit_code == 2 and run_command("resize --width 2", input: given) == refusal
  })
}

// Rules 1, 4 and 7.
test "resize refuses a width at which the motif would break a rule" with scenarios {
  with_tool(() => {
    expect run_command("resize --width 4", input: "repeat: 3\no o o\n\no o o")
      == failure(1, "at that width the border would have 2 strands: try a width of 3 or 5")
    expect run_command("resize --width 2", input: "repeat: 1\no o\n\n  o o")
      == failure(1, "at that width the border would have 2 strands: try a width of 3")
    expect run_command("resize --width 5", input: "symmetry: left-right\nrepeat: 3\no o-o o")
      == failure(
        1,
        "at that width the border would lack its left-right symmetry: try a width of 4 or 7",
      )
    expect run_command("resize --width 5", input: "symmetry: half-turn\nrepeat: 3\no oxo o")
      == failure(
        1,
        "at that width half-turn symmetry would fix crossings that you left open: try a width of 4 or 7",
      )
  })
}

test "a refusal to resize ends with the nearest widths that work" with scenarios {
  with_tool(() => {
    border = """
      # One strand, with 16 walls.
      symmetry: left-right
      repeat: 4
        o o o o o o o o o o o o o o o
              x       x       x
      o o|o|o o o|o|o o o|o|o o o|o|o o
        |   |   |   |   |   |   |   |
        o o o o o o o o o o o o o o o
      """
    expect run_command("resize --width 7", input: border)
      == failure(1, "at that width the border would have 3 strands: try a width of 5 or 9")
    expect run_command("resize --width 5", input: "symmetry: left-right\nrepeat: 2\noxo oxo\n")
      == failure(
        1,
        "at that width left-right symmetry would fix crossings that you left open: try a width of 4 or 6",
      )
  })
}

fn advice_at(width: Int, border: Str) -> Text {
  refusal = run_command("resize --width {width}", input: border)
  expect refusal.exit_code == 1 and refusal.stdout == ""
  refusal.stderr.trim_end().cut_last(':').1?.trim_start() else panic("a refusal has advice")
}

test "a refusal looks just 24 cells each way" with scenarios {
  with_tool(() => {
    // This is only symmetric at widths of 1, 2 and 30.
    border = "symmetry: left-right\nrepeat: 100\no-{"o ".repeat(28)}o"
    expect advice_at(5, border) == "try a width of 2"
    expect advice_at(6, border) == "try a width of 2 or 30"
    expect advice_at(26, border) == "try a width of 2 or 30"
    expect advice_at(27, border) == "try a width of 30"
    expect advice_at(54, border) == "try a width of 30"
    expect advice_at(55, border) == "no width within 24 of it works"
  })
}

test "a refusal offers no widths if the old or the new border is over 20,000 cells" with scenarios {
  set_time_limit(120s)
  with_tool(() => {
    expect advice_at(10_000, "repeat: 1\no\n\no") == "try a width of 9999 or 10001"
    expect advice_at(10_002, "repeat: 1\no\n\no") == "try another width"
    expect advice_at(2, "repeat: 1\n{"{"o ".repeat(10_000)}\n\n".repeat(2)}")
      == "try a width of 1 or 3"
    expect advice_at(2, "repeat: 1\n{"{"o ".repeat(10_001)}\n\n".repeat(2)}") == "try another width"
    mirrored = "symmetry: left-right\nrepeat: 3\no o{each("-", "x")}o o"
    expect advice_at(20_000, mirrored) == "try a width of 19999 or 20002"
    expect advice_at(20_001, mirrored) == "try a width that differs from 4 by a multiple of 3"
  })
}

// Rule 9.
test "each width that a refusal offers works, and no nearer one does" (seed: u32) with scenarios {
  set_time_limit(120s)
  var rng = random.new(seed)
  with_tool(() => {
    text = random_border(edit rng, designed_share: 0.7)
    widths = List.filled_by(30 + 24, at => at + 1)
    outcomes = Map.of(widths, width => (width, run_command("resize --width {width}", input: text)))
    working = widths.filter(width => outcomes[width].exit_code == 0)
    for refused in widths[..30].filter(width => outcomes[width].exit_code == 1) {
      narrower = working.filter(width => refused - 24 <= width < refused).last_items(1).list()
      wider = working.filter(width => refused < width <= refused + 24).first_items(1).list()
      advice = match narrower + wider {
        [] => "no width within 24 of it works"
        offered => "try a width of {offered.map(width => "{width}").join(" or ")}"
      }

      expect outcomes[refused].stderr.ends_with(": {advice}\n")
    }
  })
}

// Rules 1, 4, 7 and 8.
test "resize prints the model's border just if that's a design, which can be passed on" (seed: u32)
    with scenarios {
  set_time_limit(120s)
  var rng = random.new(seed)
  with_tool(() => {
    text = random_border(edit rng, designed_share: 0.7)
    for width in rng.sample(List.filled_by(20, at => at + 1), 4) {
      outcome = run_command("resize --width {width}", input: text)
      border = model.resized(plain.parse(text), width) else {
        expect outcome.exit_code == 2 and outcome.stdout == ""
        continue
      }

      if not model.is_finished(border) {
        expect outcome.exit_code == 1 and outcome.stdout == ""
        continue
      }

      walls = model.walls_in(model.choices_in(border.as_drawn())).with_noun("wall", "walls")
      printed = CommandResult { stdout: "# One strand, with {walls}.\n{plain.print(border)}" }
      warning = if model.loses_marks(plain.parse(text), border) { too_short } else { "" }
      expect outcome == CommandResult { ..printed, stderr: warning }
      expect run_command("check", input: outcome.stdout).exit_code == 0
      for command in ["design", "resize --width {width}"] {
        expect run_command(command, input: outcome.stdout) == printed
      }
    }
  })
}

import random
import server/scenarios { CommandResult, run_command }
import /src/model
import /src/panel { Mark }
import /src/panel_text
import /src/plain/panel_text as plain
import /src/samples
import /src/solver
import /src/symmetry { Symmetry }
import ./pictures { walls_in_sketch, walls_in_svg }
import ./tool { with_tool }

test "draw prints the weave" with scenarios {
  with_tool(() => {
    expect run_command("draw square --svg").stdout.starts_with("<svg ")
    expect run_command("draw", input: "o")
      == CommandResult { stdout: "  ─\n \u{2571} \u{2572}\n│   │\n \u{2572} \u{2571}\n  ─\n" }
  })
}

const puzzle_svg: [u8] = embed "golden/puzzle.svg"

test "draw --svg paints the ribbons, a puzzle's dotted walls and its question" with scenarios {
  with_tool(() => {
    expect run_command("draw --svg", input: "repeat: 1\no:o o\n")
      == CommandResult { stdout: puzzle_svg.utf8_lossy() }
  })
}

// Returns the lines that `draw` prints, with plain slashes for the diagonals.
fn sketched(panel: Str) -> List<Text> {
  drawing = run_command("draw", input: panel).stdout
  drawing.replace("\u{2572}", `\`).replace("\u{2571}", "/").lines().map(line => "{line}")
}

test "the README's first example runs as it's shown" with scenarios {
  with_tool(() => {
    expect run_command("check", input: "o o o o\n\no o o o").stderr.contains("has 2 strands")
    design = run_command("design --size 4x2").stdout
    expect design == "# One strand, with 1 wall.\nsymmetry: none\no o o-o\n\no o o o\n"
    expect sketched(design) == [
      `  ─   ─   ─   ─`,
      ` / \ / \ / \ / \`,
      `│   /   /   ━   │`,
      ` \ / \ / \ / \ /`,
      `  \   \   \   \`,
      ` / \ / \ / \ / \`,
      `│   /   /   /   │`,
      ` \ / \ / \ / \ /`,
      `  ─   ─   ─   ─`,
    ]
  })
}

test "a puzzle is drawn with the copies of its marks" with scenarios {
  with_tool(() => {
    expect sketched("symmetry: left-right\no:o o\n\no o o\n\no o o\n") == [
      `  ─   ─   ─`,
      ` / \ / \ / \`,
      `│   ┇   ┇   │`,
      ` \ / \ / \ /`,
      `  \   \   \`,
      ` / \ / \ / \`,
      `│   /   /   │`,
      ` \ / \ / \ /`,
      `  \   \   \`,
      ` / \ / \ / \`,
      `│   /   /   │`,
      ` \ / \ / \ /`,
      `  ─   ─   ─`,
      `Which dotted walls make one strand, with left-right symmetry?`,
    ]
    expect sketched("repeat: 3\no o|o o o o o o o\n  ~\no o o o o o o o o\n\no o o o o o o o o\n")
      == [
        `  ─   ─   ─   ─   ─   ─   ─   ─   ─`,
        ` / \ / \ / \ / \ / \ / \ / \ / \ / \`,
        `│   /   ┃   /   /   ┃   /   /   ┃   │`,
        ` \ / \ / \ / \ / \ / \ / \ / \ / \ /`,
        `  \   ┅   \   \   ┅   \   \   ┅   \`,
        ` / \ / \ / \ / \ / \ / \ / \ / \ / \`,
        `│   /   /   /   /   /   /   /   /   │`,
        ` \ / \ / \ / \ / \ / \ / \ / \ / \ /`,
        `  \   \   \   \   \   \   \   \   \`,
        ` / \ / \ / \ / \ / \ / \ / \ / \ / \`,
        `│   /   /   /   /   /   /   /   /   │`,
        ` \ / \ / \ / \ / \ / \ / \ / \ / \ /`,
        `  ─   ─   ─   ─   ─   ─   ─   ─   ─`,
        `Which dotted walls make one strand, repeating every 3 columns?`,
      ]
  })
}

test "a dotted wall is drawn as it's written, even if a copy makes it solid" with scenarios {
  with_tool(() => {
    expect sketched("repeat: 2\no:o o|o o o\n\no o~o o o o\n") == [
      `  ─   ─   ─   ─   ─   ─`,
      ` / \ / \ / \ / \ / \ / \`,
      `│   ┇   /   ┃   /   ┃   │`,
      ` \ / \ / \ / \ / \ / \ /`,
      `  \   \   \   \   \   \`,
      ` / \ / \ / \ / \ / \ / \`,
      `│   /   ┅   /   ┅   /   │`,
      ` \ / \ / \ / \ / \ / \ /`,
      `  ─   ─   ─   ─   ─   ─`,
      `Which dotted walls make one strand, repeating every 2 columns?`,
    ]
  })
}

test "a panel with no dotted wall is drawn as it's written" with scenarios {
  with_tool(() => {
    (terms, drawn) = (each("symmetry: left-right", "repeat: 1"), "o|o oxo o\n")
    for command in ["draw", "draw --svg"] {
      expect run_command(command, input: "{terms}\n{drawn}") == run_command(command, input: drawn)
    }
  })
}

test "draw refuses a puzzle that solve takes as bad input" with scenarios {
  with_tool(() => {
    given = each(
      "symmetry: left-right\no:o-o\n\no o o\n",
      "repeat: 1\no:o|oxo",
      "symmetry: half-turn\no:o\n\no",
      "repeat: 9\nsymmetry: quarter-turn\no:o\n\no o",
    )
    refusal = run_command("solve", input: given)
    expect refusal.exit_code == 2
    for command in ["draw", "draw --svg"] {
      expect run_command(command, input: given) == refusal
      expect run_command(command, input: given.replace(":o", "|o")).exit_code == 0
    }
  })
}

// Rule 10.
test "both pictures of any puzzle show its answer's walls, dotted just if they're to be placed" (
  seed: u32,
) with scenarios {
  set_time_limit(120s)
  var rng = random.new(seed)
  text = plain.print(samples.handwritten_puzzle(edit rng))
  with_tool(() => {
    solved = run_command("solve", input: text)
    (sketched, painted) = (run_command("draw", input: text), run_command("draw --svg", input: text))
    if solved.exit_code == 2 {
      expect sketched == solved and painted == solved
      return
    }

    shown = walls_in_sketch(sketched.stdout)
    expect walls_in_svg(painted.stdout) == shown
    if solved.exit_code == 0 {
      for (spot, wall) in plain.parse(solved.stdout).marked_spots() {
        if wall is :crossing { continue }
        dotted: Mark = if wall is :flat { :dotted_flat } else { :dotted_upright }
        is_named = solved.stdout.contains("# Place the wall {spot.describe()}.")
        expect shown.get(spot) == if is_named { dotted } else { wall }
      }
    }

    expect shown == model.pictured_walls(plain.parse(text))
  })
}

test "a puzzle's text drawing says which symmetry the answer has" with scenarios {
  with_tool(() => {
    made = run_command("puzzle --size 7x5 --symmetry left-right").stdout
    expect run_command("draw", input: made).stdout
      .ends_with("\nWhich dotted walls make one strand, with left-right symmetry?\n")
  })
}

test "a drawing asks for the repeat after the symmetry" with scenarios {
  with_tool(() => {
    drawn = "symmetry: left-right\no o~o o\n:     :\no o o o\n"
    expect run_command("draw", input: "repeat: 3\n{drawn}").stdout
      == run_command("draw", input: drawn).stdout.replace("?", ", repeating every 3 columns?")
    expect run_command("draw", input: "repeat: 3\n{drawn}").stdout.ends_with(
      "\nWhich dotted walls make one strand, with left-right symmetry, repeating every 3 columns?\n"
    )
    expect run_command("draw --svg", input: "repeat: 1\no:o o").stdout
      .contains(">Which dotted walls make one strand, repeating every column?</text>")
  })
}

// Rule 6, for someone who knows only what they're shown.
test "however a puzzle is shown, it has one answer on the terms that it states" with scenarios {
  with_tool(() => {
    made = run_command("puzzle --size 9x9 --symmetry {each(Symmetry.all)}").stdout
    drawings = ["draw", "draw --svg"].map(command => run_command(command, input: made).stdout)
    for shown in drawings + [made] {
      stated = Symmetry.all.first_where(symmetry => shown.contains(symmetry.word + " symmetry"))
      var as_shown = panel_text.parse(made)
      as_shown.symmetry = stated else :asymmetric
      expect solver.solve(as_shown).is_only_one
    }
  })
}

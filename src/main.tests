// What holds across the commands. Each command's own tests are in src/command_tests/.
import random
import server/scenarios { run_command, start_command }
import ./command_tests/tool { failure, with_tool }
import ./grid { Point }
import ./model
import ./panel { Mark }
import ./plain/panel_text as plain
import ./samples

// Rule 5, for what the user is told.
test "no command says that a panel can't be woven if it can" (seed: u32) with scenarios {
  var rng = random.new(seed)
  panel = samples.random_panel(edit rng, 4, 4)
  if model.all_designs(panel).is_empty() { return }
  with_tool(
    () => for command in ["design", "puzzle", "solve", "draw", "check"] {
      expect not run_command(command, input: plain.print(panel)).stderr.contains("can weave")
    }
  )
}

test "a fixed crossing survives a second design" with scenarios {
  with_tool(() => {
    first = run_command("design", input: "o oxo\n\no o o\n").stdout
    expect first == "# One strand, with 0 walls.\nsymmetry: none\no oxo\n\no o o\n"
    second = run_command("design --walls 1", input: first).stdout
    expect second.starts_with("# One strand, with 1 wall.") and second.lines()[2].ends_with("oxo")
  })
}

fn spots_with_x(panel: Panel) -> List<Point> {
  panel.outline.inner_spots().filter(spot => panel.mark_at(spot) is :crossing)
}

// Rule 7. A spot with an x has no wall and no dotted wall.
test "however often a panel is passed on, it has an x just where the first marks fixed one" (
  seed: u32,
) with scenarios {
  set_time_limit(120s)
  var rng = random.new(seed)
  panel = samples.mixed_panel(edit rng, 7)
  var text = plain.print(panel)
  with_tool(
    () => for _ in 0..5 {
      options = "--walls {rng.below(12)} --seed {rng.below(100)}"
      command = ["design {options}", "puzzle {options}", "solve"][rng.below(3)]
      outcome = run_command(command, input: text)
      if outcome.exit_code == 1 { continue }
      expect outcome.exit_code == 0
      text = outcome.stdout
      expect spots_with_x(plain.parse(text)) == model.fixed_crossings(panel)
    }
  )
}

test "a border that's passed on keeps its repeat, and every copy of its fixed crossings" (seed: u32)
    with scenarios {
  set_time_limit(120s)
  var rng = random.new(seed)
  var panel = samples.blank_border(edit rng, 9, 3)
  for spot in rng.sample(panel.outline.inner_spots(), 3) {
    panel.mark(spot, [Mark.crossing, :dotted_flat, :dotted_upright][rng.below(3)])
  }

  // A sample may have an empty column at each end, which its text doesn't.
  var text = plain.print(panel)
  panel = plain.parse(text)
  with_tool(
    () => for _ in 0..4 {
      command = ["design", "design --walls {rng.below(12)}", "puzzle", "solve"][rng.below(4)]
      outcome = run_command(command, input: text)
      if outcome.exit_code == 1 { continue }
      expect outcome.exit_code == 0
      text = outcome.stdout
      expect plain.parse(text).repeat == panel.repeat
      expect spots_with_x(plain.parse(text)) == model.fixed_crossings(panel)
    }
  )
}

test "an x is drawn and checked as any other crossing is" (seed: u32) with scenarios {
  var rng = random.new(seed)
  panel = samples.mixed_panel(edit rng, 7)
  with_tool(
    () => for command in ["draw", "draw --svg", "check"] {
      // In a puzzle's picture, a blank gap would take a copy where an x doesn't.
      var given = copy panel
      if command != "check" and panel.has_dotted_walls() { given.symmetry = :asymmetric }
      text = plain.print(given)
      expect run_command(command, input: text)
        == run_command(command, input: text.replace("x", " "))
    }
  )
}

test "each command that copies marks refuses a turned repeat before any other fault"
    with scenarios {
  with_tool(() => {
    given = "symmetry: quarter-turn\nrepeat: {each(1, 9)}\no:o|o\n\no   o"
    for command in ["design", "puzzle", "solve", "resize --width 4", "draw", "draw --svg"] {
      expect run_command(command, input: given)
        == failure(2, "a panel with quarter-turn symmetry can't have a repeat")
    }
  })
}

test "bad input ends with 2" with scenarios {
  with_tool(() => {
    expect run_command("check x") == failure(2, "\"x\": no such file or folder")
    expect run_command("check") == failure(2, "the panel has no cells: draw each as an o")
    expect run_command("check", input: "o o|")
      == failure(2, "line 1, column 4: a mark must be right between two cells")
    expect run_command("weave").exit_code == 2
  })
}

test "a reader that goes away ends the tool with 141" with scenarios {
  with_tool(() => {
    scenarios.write_file("cell", "o")
    process = start_command("check cell")
    process.close_output()
    expect process.wait_for_exit(1m) == 141
  })
}

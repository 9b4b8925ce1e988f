import server/scenarios { CommandResult, run_command }
import ./tool { failure, with_tool }

test "check counts strands, and looks at the symmetry" with scenarios {
  with_tool(() => {
    expect run_command("check", input: "o|o\n\no o").stdout == "one strand, with 1 wall\n"
    expect run_command("check square") == failure(1, "the panel has 2 strands")
    expect run_command("check", input: "symmetry: top-bottom\no|o\n\no o")
      == failure(1, "the panel is one strand, but lacks its top-bottom symmetry")
  })
}

test "check looks at the repeat last, and takes the panel as it's written" with scenarios {
  with_tool(() => {
    lacking = "repeat: 2\no|o o o o o\n\no o o o o o\n"
    expect run_command("check", input: lacking)
      == failure(1, "the panel is one strand, but lacks its repeat of 2")
    expect run_command("check", input: "symmetry: top-bottom\n{lacking}")
      == failure(1, "the panel is one strand, but lacks its top-bottom symmetry")
    expect run_command("check", input: "repeat: 1\no|o o") == failure(1, "the panel has 2 strands")
    expect run_command("check", input: "repeat: 2\no-o:o-oxo").stdout
      == "one strand, with 2 walls\n"
    expect run_command("check", input: "repeat: 3\no-o o o").exit_code == 0
    expect run_command("check", input: "symmetry: quarter-turn\nrepeat: 1\no").exit_code == 0
  })
}

test "a repeat ties the gaps on both sides of a hole, and not the hole's own sides" with scenarios {
  with_tool(() => {
    expect run_command("check", input: "repeat: 1\no-o   o-o\n\n  o o o").exit_code == 0
    expect run_command("check", input: "repeat: 1\no-o   o o\n\n  o o o")
      == failure(1, "the panel is one strand, but lacks its repeat of 1")
  })
}

test "check takes a dotted wall as a crossing, and copies no marks" with scenarios {
  with_tool(() => {
    expect run_command("check", input: "symmetry: left-right\no:o o\n  x\no o o\n|   |\no o o\n")
      == CommandResult { stdout: "one strand, with 2 walls\n" }
  })
}

import server/scenarios { run_command }
import ./tool { failure, with_tool }

test "solve names the missing walls" with scenarios {
  with_tool(() => {
    expect run_command("solve", input: "o o\n  ~\no o").stdout.lines() == [
      "# The only answer.",
      "# Place the wall below the cell in row 1, column 2.",
      "# One strand, with 1 wall.",
      "symmetry: none",
      "o o",
      "  -",
      "o o",
    ]
    expect run_command("solve", input: "o:o\n\no:o").stdout.starts_with("# One of several answers.")
    expect run_command("solve square").exit_code == 1
  })
}

test "solve blames the dotted walls, and not the panel, if there's no answer" with scenarios {
  with_tool(() => {
    expect run_command("solve square") == failure(1, "no set of the dotted walls makes one strand")
    expect run_command("solve", input: "symmetry: top-bottom\no:o\n\no o")
      == failure(1, "no set of the dotted walls makes one strand, with top-bottom symmetry")
  })
}

test "solve names every copy along the repeat, but not those of a solid wall" with scenarios {
  with_tool(() => {
    given = "symmetry: left-right\nrepeat: 3\no o o~o o o o o o\n\no~o~o-o o o o o o\n"
    expect run_command("solve", input: given).stdout.lines() == [
      "# The only answer.",
      "# Place the wall right of the cell in row 1, column 3.",
      "# Place the wall right of the cell in row 1, column 6.",
      "# One strand, with 4 walls.",
      "symmetry: left-right",
      "repeat: 3",
      "o o o-o o o-o o o",
      "",
      "o o o-o o o-o o o",
    ]
  })
}

test "solve takes only a set that repeats" with scenarios {
  with_tool(() => {
    dotted = "o o o o\n~\no o o o\n"
    expect run_command("solve", input: dotted).exit_code == 0
    expect run_command("solve", input: "repeat: 1\n{dotted}")
      == failure(1, "no set of the dotted walls makes one strand, repeating every column")
    expect run_command("solve", input: "repeat: 9\nsymmetry: quarter-turn\no")
      == failure(2, "a panel with quarter-turn symmetry can't have a repeat")
  })
}

test "solve prints the fixed crossings, and a space for a blank or an unused wall" with scenarios {
  with_tool(() => {
    expect run_command("solve", input: "oxo\n~ :\no o\n").stdout.lines() == [
      "# One of several answers.",
      "# Place the wall below the cell in row 1, column 2.",
      "# One strand, with 1 wall.",
      "symmetry: none",
      "oxo",
      "  |",
      "o o",
    ]
    mirrored = "symmetry: left-right\noxo o o\n\no o:o o\n\no o o o\n"
    expect run_command("solve", input: mirrored).stdout.lines() == [
      "# The only answer.",
      "# One strand, with 0 walls.",
      "symmetry: left-right",
      "oxo oxo",
      "",
      "o o o o",
      "",
      "o o o o",
    ]
  })
}

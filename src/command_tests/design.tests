import server/scenarios { run_command }
import ./tool { failure, with_tool }

test "design keeps fixed walls, and prints a panel that passes the check" with scenarios {
  with_tool(() => {
    expect run_command("design --size 3x2").stdout
      == "# One strand, with 0 walls.\nsymmetry: none\no o o\n\no o o\n"
    expect run_command("design --symmetry left-right", input: "o-o o").stdout
      == "# One strand, with 2 walls.\nsymmetry: left-right\no-o-o\n"

    // The turn sorts the nine strands into five sets, and it takes four walls to join two sets.
    design = run_command("design --size 9x9 --symmetry quarter-turn").stdout
    expect run_command("check", input: design).stdout == "one strand, with 16 walls\n"
  })
}

test "design takes a number of walls and a seed" with scenarios {
  with_tool(() => {
    first = run_command("design --size 7x5 --walls 9 --seed 1").stdout
    expect run_command("check", input: first).stdout == "one strand, with 9 walls\n"
    expect run_command("design --size 7x5 --walls 9").stdout == first
    expect run_command("design --size 7x5 --walls 9 --seed 2").stdout != first
    expect run_command("design --size 7x5 --walls -1").exit_code == 2
  })
}

test "design says why there's no design" with scenarios {
  with_tool(() => {
    prefix = "no single strand can weave this panel"
    for given in ["o o|o", "o o|o\n    x\no o|o\n"] {
      expect run_command("design", input: given)
        == failure(1, "{prefix}: the outline or the fixed marks keep one part of it from the rest")
    }

    expect run_command("design square --symmetry half-turn")
      == failure(1, "{prefix}: every weave of it that has that symmetry has several strands")
    expect run_command("design --size 3x2 --symmetry quarter-turn")
      == failure(2, "the outline doesn't have quarter-turn symmetry")
    expect run_command("design --symmetry left-right", input: "o|o-o") == failure(
      2,
      "the mark right of the cell in row 1, column 2 contradicts another, given left-right symmetry",
    )
    expect run_command("design square --size 2x2").exit_code == 2
    expect run_command("design --size {each("0x3", "3", "3x", "2x99999999999")}").exit_code == 2
  })
}

test "design repeats a motif, with the marks that it was given" with scenarios {
  with_tool(() => {
    marked = "repeat: 3\no o|oxo o o o o o o\n  x\no o o o o o o o o o\n"
    expect run_command("design", input: marked).stdout.lines() == [
      "# One strand, with 7 walls.",
      "symmetry: none",
      "repeat: 3",
      "o o|oxo o|oxo o|oxo",
      "| x   | x   | x   |",
      "o o o o o o o o o o",
    ]
    expect run_command("design --size 12x3 --symmetry top-bottom --repeat 2").stdout.lines() == [
      "# One strand, with 10 walls.",
      "symmetry: top-bottom",
      "repeat: 2",
      "o o|o o|o o|o o|o o|o o",
      "",
      "o o o o o o o o o o o o",
      "",
      "o o|o o|o o|o o|o o|o o",
    ]
  })
}

test "--repeat overrides the file's" with scenarios {
  with_tool(() => {
    given = "repeat: 2\no|o o o o o\n\no o o o o o\n"
    expect run_command("design --repeat none", input: given).stdout
      == "# One strand, with 1 wall.\nsymmetry: none\no|o o o o o\n\no o o o o o\n"
    expect run_command("design --repeat 1000000", input: given).stdout
      == "# One strand, with 1 wall.\nsymmetry: none\nrepeat: 1000000\no|o o o o o\n\no o o o o o\n"
    expect run_command("design --size 4x2 --repeat {each("0", "-1", "1000001", "two")}").exit_code
      == 2
  })
}

test "design says why there's no design with a repeat" with scenarios {
  with_tool(() => {
    expect run_command("design --size 24x4 --symmetry top-bottom --repeat 4") == failure(
      1,
      "no single strand can weave this panel: every weave of it that has that repeat and symmetry has several strands",
    )
    expect run_command(
      "design",
      input: "symmetry: left-right\nrepeat: 3\no|oxo o o o o o o\n\no o o o o o o o o\n",
    )
      == failure(
        2,
        "the mark right of the cell in row 1, column 1 contradicts another, given left-right symmetry and a repeat of 3",
      )
    expect run_command("design", input: "repeat: 1\no-oxo") == failure(
      2,
      "the mark right of the cell in row 1, column 1 contradicts another, given a repeat of 1",
    )
    expect run_command("design --size 3x3 --symmetry quarter-turn --repeat {each(1, 3)}")
      == failure(2, "a panel with quarter-turn symmetry can't have a repeat")
  })
}

test "design prints an x wherever the copied marks allow only a crossing" with scenarios {
  with_tool(() => {
    expect run_command("design --symmetry left-right", input: "o o o o\nx\no o o o\n").stdout
      == "# One strand, with 3 walls.\nsymmetry: left-right\no o-o o\nx | | x\no o o o\n"
    turned = "symmetry: quarter-turn\no o o\n  x\no o o\n\no o o\n"
    expect run_command("design --seed 2", input: turned).stdout
      == "# One strand, with 4 walls.\nsymmetry: quarter-turn\no-o o\n  x |\noxoxo\n| x\no o-o\n"
    expect run_command("design", input: "symmetry: left-right\no:o~o\n  ~\no o o\n").stdout
      == "# One strand, with 0 walls.\nsymmetry: left-right\noxoxo\n\no o o\n"
  })
}

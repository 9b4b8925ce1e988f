import server/scenarios { run_command }
import ./tool { failure, with_tool }

test "puzzle prints a puzzle that solve has one answer for" with scenarios {
  with_tool(() => {
    made = run_command("puzzle --size 6x5 --missing 2 --decoys 3").stdout
    expect made.starts_with("# Which dotted walls make one strand?\nsymmetry: none\n")
    expect made.lines()[2..].sum(line => line.count(":") + line.count("~")) == 5
    expect run_command("check", input: made) == failure(1, "the panel has 3 strands")
    answer = run_command("solve", input: made).stdout
    expect answer.starts_with("# The only answer.") and answer.count("# Place") == 2
    expect run_command("check", input: answer).exit_code == 0

    expect run_command("puzzle --size 4x1") == failure(
      1,
      "found no puzzle: try another seed, another number of walls, fewer fixed marks or a larger panel",
    )
    expect run_command("puzzle --size 6x5 --missing 0").exit_code == 2
  })
}

test "puzzle prints a repeating puzzle that solve has one answer for" with scenarios {
  with_tool(() => {
    made = run_command("puzzle --size 24x3 --repeat 4").stdout
    expect made.starts_with(
      "# Which dotted walls make one strand, repeating every 4 columns?\nsymmetry: none\nrepeat: 4\n"
    )
    answer = run_command("solve", input: made).stdout
    expect answer.starts_with("# The only answer.") and answer.contains("\nrepeat: 4\n")
    expect run_command("check", input: answer).exit_code == 0

    for size in ["4x1", "9x1"] {
      expect run_command("puzzle --size {size} --repeat 2") == run_command("puzzle --size 4x1")
    }

    expect run_command("puzzle --size 24x4 --symmetry top-bottom --repeat 4").stderr
      .contains("no single strand")
    expect run_command("puzzle --size 5x5 --symmetry quarter-turn --repeat 2").exit_code == 2
    expect run_command("puzzle --size 9x5 --repeat 9").stdout.lines()[3..]
      == run_command("puzzle --size 9x5").stdout.lines()[2..]
  })
}

test "puzzle prints the fixed crossings, with their copies" with scenarios {
  with_tool(() => {
    given = "symmetry: left-right\no o o o o\n    x\no oxo o o\n\no o o o o\n\no o o o o\n"
    expect run_command("puzzle --missing 1 --decoys 1", input: given).stdout.lines() == [
      "# Which dotted walls make one strand, with left-right symmetry?",
      "symmetry: left-right",
      "o~o o o~o",
      "    x",
      "o oxoxo o",
      "  | | |",
      "o o o o o",
      "    ~",
      "o o o o o",
    ]
  })
}

test "--missing and --decoys count a wall and its copies along the repeat as one" with scenarios {
  with_tool(() => {
    expect run_command("puzzle --size 9x3 --repeat 3 --missing 1 --decoys 2").stdout.lines() == [
      "# Which dotted walls make one strand, repeating every 3 columns?",
      "symmetry: none",
      "repeat: 3",
      "o o o o o o o o o",
      "    :     :     :",
      "o o o-o o o-o o o",
      "|   : |   : |   :",
      "o o o~o o o~o o o",
    ]
  })
}

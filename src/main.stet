// The command line. Each command reads a panel, and prints its result on standard output.
import cli
import io
import system
import ./budget { GaveUp }
import ./design { Design }
import ./fold { Obstacle }
import ./grid { Outline }
import ./panel { Flaw, Panel, ResizeError, SymmetryError, offer_reach }
import ./panel_text
import ./puzzle
import ./repeat { Repeat }
import ./search { Goal }
import ./sketch
import ./solver
import ./svg
import ./symmetry { Symmetry }
import ./tracer { Tracer }

// Weaves knot panels from one strand. A panel is read from FILE, or else from standard input.
type Command =
  | design(DesignOptions)   // add walls to a panel, so that it's one strand
  | puzzle(PuzzleOptions)   // make a puzzle whose answer is a design for the panel
  | solve(file: cli.File?)  // find which of a puzzle's dotted walls make one strand
  | resize(ResizeOptions)   // make a repeating border longer or shorter, with the same motif
  | draw(DrawOptions)       // draw a panel's weave
  | check(file: cli.File?)  // say whether a panel is one strand, with its symmetry and repeat

Command is cli.Cli

data DesignOptions {
  file: cli.File?,
  size: Rectangle?,     // start from a rectangle, such as 9x5, in place of a file
  symmetry: Symmetry?,  // none, left-right, top-bottom, both-mirrors, half-turn or quarter-turn
  repeat: Repeat?,      // repeat a motif every N columns, or none
  walls: Size?,         // add about this many walls, in place of the fewest that will do
  seed: Int = 1,        // another seed gives another design
} where file is none or size is none, "give a FILE or --size, but not both"

DesignOptions is cli.Cli {
  file as "FILE", size as "--size WxH", symmetry as "--symmetry NAME", repeat as "--repeat N"
}

data PuzzleOptions {
  file: cli.File?,
  size: Rectangle?,  // start from a rectangle, such as 9x5, in place of a file
  symmetry: Symmetry?,  // none, left-right, top-bottom, both-mirrors, half-turn or quarter-turn
  repeat: Repeat?,  // repeat a motif every N columns, or none
  walls: Size?,  // add about this many walls in all, counting the missing ones
  missing: puzzle.Missing = 3,  // leave out up to this many walls, each with its copies
  decoys: Size = 5,  // add up to this many dotted walls that are wrong
  seed: Int = 1,  // another seed gives another puzzle
} where file is none or size is none, "give a FILE or --size, but not both"

PuzzleOptions is cli.Cli {
  file as "FILE", size as "--size WxH", symmetry as "--symmetry NAME", repeat as "--repeat N"
}

data ResizeOptions {
  file: cli.File?,
  width: Side,  // the new width in cells
}

ResizeOptions is cli.Cli { file as "FILE", width as "--width N" }

data DrawOptions {
  file: cli.File?,
  svg: Bool,  // print an SVG picture, in place of text
}

DrawOptions is cli.Cli { file as "FILE" }

// Memory runs out long before this limit, which only keeps the arithmetic in range.
type Side = Int where 1 <= it <= 1_000_000
data Rectangle { width: Side, height: Side }

Rectangle is Shown {
  fn text(self) -> Text { "{@width}x{@height}" }
}

Rectangle is FromText {
  misfit = "must be a width and a height from 1 to 1000000, such as 9x5"
  fn read(text: Str) -> Rectangle? {
    (width, some(height)) = text.cut('x') else return none
    Rectangle { width: try Side.of(try width.to_int()), height: try Side.of(try height.to_int()) }
  }
}

// The ways that a run can fail. Each one holds the message for the user.
type Failure = refused(Text) | bad_input(Text) | write_failed(Text)

fn read_panel(file: cli.File?) -> Panel {
  bytes = io.reader_or_stdin(file?.path()).read_all() catch e { fail Failure.bad_input("{e}") }
  panel_text.parse(bytes) catch e { fail Failure.bad_input("{e}") }
}

fn starting_panel(
  file: cli.File?,
  size: Rectangle?,
  symmetry: Symmetry?,
  repeat: Repeat?,
) -> Panel {
  var panel = if size is some(box) {
    Panel.blank(Outline.rectangle(box.width, box.height), :asymmetric)
  } else {
    read_panel(file)
  }

  if symmetry is some(chosen) { panel.symmetry = chosen }
  if repeat is some(chosen) { panel.repeat = chosen }
  panel
}

// No command prints a panel in any other way.
claim never uses panel_text.print except [print_panel]

fn print_panel<E>(comments: Str, panel: Panel, given: Panel, add: fn([u8]) fails E) {
  // What's printed may be the next step's input, so it has to fix the crossings that were fixed,
  // and no others.
  proved require panel.has_crossings_of(given)

  add(comments)
  panel_text.print(panel, add)
}

fn print_design<E>(design: Design, given: Panel, add: fn([u8]) fails E) {
  // No command can call a design one strand, or print it with a symmetry or a repeat, unless that's
  // so.
  proved require design.is_one_strand() and given.accepts(design)
  claim before print_panel(_, printed, _, _) { printed.depicts(design) }

  comment = "# One strand, with {design.wall_count().with_noun("wall", "walls")}.\n"
  var panel = Panel.of_design(design, given.symmetry, given.repeat)
  panel.keep_crossings_of(given)
  print_panel(comment, panel, given, add)
}

fn run_design<E>(options: DesignOptions, add: fn([u8]) fails E) {
  panel = starting_panel(options.file, options.size, options.symmetry, options.repeat)
  goal = Goal { walls: options.walls, seed: options.seed }
  found = search.find(panel, goal) catch GaveUp {} {
    fail Failure.refused(
      if goal.walls is none {
        "gave up looking for the fewest walls with that repeat: try --walls, a shorter repeat or a smaller panel"
      } else {
        "gave up looking for a design with that repeat: try another seed, another repeat or a smaller panel"
      }
    )
  }

  print_design(found.design, panel, add)
}

fn run_puzzle<E>(options: PuzzleOptions, add: fn([u8]) fails E) {
  panel = starting_panel(options.file, options.size, options.symmetry, options.repeat)
  PuzzleOptions { missing, decoys, walls, seed, .. } = options
  found = puzzle.make(panel, puzzle.Wish { missing, decoys, walls, seed }) catch GaveUp {} {
    fail Failure.refused(
      "gave up looking for a puzzle with that repeat: try --walls or a smaller panel"
    )
  }

  made = found else fail Failure.refused(
    "found no puzzle: try another seed, another number of walls, fewer fixed marks or a larger panel"
  )
  print_panel("# {made.question()}\n", made, panel, add)
}

fn run_solve<E>(panel: Panel, add: fn([u8]) fails E) {
  answer = solver.solve(panel) catch GaveUp {} {
    fail Failure.refused("gave up solving the puzzle with that repeat: try fewer dotted walls")
  }

  add(if answer.is_only_one { "# The only answer.\n" } else { "# One of several answers.\n" })
  for spot in answer.walls { add("# Place the wall {spot.describe()}.\n") }
  print_design(answer.design, panel, add)
}

// No wall may be added, so a width at which the motif isn't a design has to be refused.
fn run_resize<E>(given: Panel, width: Side, add: fn([u8]) fails E) {
  // Rule 8. The design that's printed has the border's walls, and gets no x but the border's.
  claim before print_design(printed, marked, _) {
    marked.has_motif_of(given) and marked.depicts(printed) and marked.has_crossings_of(marked)
  }

  border = given.resized(width)
  if border.flaw() is some(flaw) {
    fail Failure.refused(
      "at that width {reason_for(flaw, border)}: {advice_for(flaw, given, width)}"
    )
  }

  print_design(border.as_drawn(), border, add)

  // A border that's no shorter has every gap that the given one has.
  if width < given.outline.width and given.loses_marks_in(border.outline) {
    io.print_error("knot: warning: at that width the border is too short for the whole motif")
  }
}

fn reason_for(flaw: Flaw, border: Panel) -> Text {
  match flaw {
    :several_strands =>
      "the border would have {Tracer(border.as_drawn()).strand_starts().size} strands"
    :lopsided_walls => "the border would lack its {border.symmetry} symmetry"
    :lopsided_crossings => "{border.symmetry} symmetry would fix crossings that you left open"
  }
}

fn advice_for(flaw: Flaw, given: Panel, width: Side) -> Text {
  match given.widths_to_offer(width) {
    none if flaw is :several_strands => "try another width"
    none => "try a width that differs from {given.outline.width} by a multiple of {given.repeat}"
    some([]) => "no width within {offer_reach} of it works"
    some(offers) => "try a width of {offers.map(offer => "{offer}").join(" or ")}"
  }
}

fn run_draw<E>(options: DrawOptions, add: fn([u8]) fails E) {
  panel = read_panel(options.file).as_pictured()
  if options.svg { svg.draw(panel, add) } else { add(sketch.draw(panel)) }
}

fn run_check(panel: Panel) -> Text {
  spec drawn = panel.as_drawn()
  claim succeeds
    == (drawn.is_one_strand()
      and drawn.is_symmetric(panel.symmetry)
      and drawn.is_repeating(panel.repeat))

  design = panel.as_drawn()
  tracer = Tracer(design)
  if not tracer.is_single_strand() {
    fail Failure.refused("the panel has {tracer.strand_starts().size} strands")
  }

  if not design.has_symmetry(panel.symmetry) {
    fail Failure.refused("the panel is one strand, but lacks its {panel.symmetry} symmetry")
  }

  if not design.has_repeat(panel.repeat) {
    fail Failure.refused("the panel is one strand, but lacks its repeat of {panel.repeat}")
  }

  "one strand, with {design.wall_count().with_noun("wall", "walls")}\n"
}

// A command prints nothing until all that can refuse it is over.
fn run(command: Command) {
  io.with_stdout(add => match command {
    :design(options) => run_design(options, add)
    :puzzle(options) => run_puzzle(options, add)
    :solve(file) => run_solve(read_panel(file), add)
    :resize(options) => run_resize(read_panel(options.file), options.width, add)
    :draw(options) => run_draw(options, add)
    :check(file) => add(run_check(read_panel(file)))
  }) catch io.Error(e) {
    fail Failure.write_failed("the output is incomplete: {e}")
  }
}

fn report_error(exit_code: u8, message: Str) -> u8 {
  io.report(exit_code, "knot: {system.unquoted_line(message)}")
}

fn main() -> u8 {
  command = cli.read<Command>("knot") catch e { return cli.report(e) }
  run(command) catch failure {
    return match failure {
      Obstacle(obstacle) =>
        report_error(1, "no single strand can weave this panel: {obstacle.message}")
      solver.NoAnswer(no_answer) => report_error(1, "{no_answer}")
      Failure(:refused(message)) => report_error(1, message)
      SymmetryError(error) => report_error(2, "{error}")
      ResizeError(error) => report_error(2, "{error}")
      Failure(:bad_input(message)) => report_error(2, message)
      Failure(:write_failed(message)) => report_error(3, message)
    }
  }

  0
}

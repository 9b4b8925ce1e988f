// The command line. Each command reads a panel, and prints its result on standard output.
import cli
import io
import system
import ./panel { Panel }
import ./panel_text
import ./sketch

// Weaves knot panels from one strand. A panel is read from FILE, or else from standard input.
type Command =
  | draw(file: cli.File?)   // draw a panel's weave
  | check(file: cli.File?)  // say whether a panel is one strand, with its symmetry

Command is cli.Cli

// The ways that a run can fail. Each one holds the message for the user.
type Failure = refused(Text) | bad_input(Text) | write_failed(Text)

fn read_panel(file: cli.File?) -> Panel {
  bytes = io.reader_or_stdin(file?.path()).read_all() catch e { fail Failure.bad_input("{e}") }
  panel_text.parse(bytes.utf8_lossy()) catch e { fail Failure.bad_input("{e}") }
}

fn check(panel: Panel) -> Text {
  design = panel.as_drawn()
  strands = design.strands().size
  if strands != 1 { fail Failure.refused("the panel has {strands} strands") }
  if not design.has_symmetry(panel.symmetry) {
    fail Failure.refused("the panel is one strand, but lacks its {panel.symmetry} symmetry")
  }

  "one strand, with {design.wall_count().with_noun("wall", "walls")}\n"
}

fn run(command: Command) {
  output = match command {
    :draw(file) => sketch.draw(read_panel(file))
    :check(file) => check(read_panel(file))
  }

  io.with_stdout(add => add(output)) catch e {
    fail Failure.write_failed("the output is incomplete: {e}")
  }
}

fn report_error(exit_code: u8, message: Str) -> u8 {
  io.report(exit_code, "knot: {system.unquoted_line(message)}")
}

fn main() -> u8 {
  command = cli.read<Command>("knot") catch e { return cli.report(e) }
  run(command) catch failure {
    return match failure {
      :refused(message) => report_error(1, message)
      :bad_input(message) => report_error(2, message)
      :write_failed(message) => report_error(3, message)
    }
  }

  0
}

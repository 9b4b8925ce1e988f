// The tests in this folder run the real main on a simulated machine.
import server/scenarios { CommandResult }
import /src/main

pub fn with_tool(scene: fn()) {
  scenarios.run(main.main, autostart: false, files: [("square", "o o\n\no o\n")], scene)
}

pub fn failure(exit_code: u8, message: Str) -> CommandResult {
  CommandResult { exit_code, stderr: "knot: {message}\n" }
}

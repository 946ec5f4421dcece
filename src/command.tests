// Runs the real command on a simulated machine, for the other modules' tests.
import server/scenarios { CommandResult, run_command }
import ./main

// Six cubes.
pub const pantry = "room 3 2\n"

// A small measured room, and a full-sized one.
pub const closet = "side 100\nwalls 0,0 400,0 400,300 0,300\n"
pub const hall = "side 100\nwalls 0,0 4200,0 4200,3600 0,3600\n"

// The machine starts with a plan in the file `pantry`, and an earlier picture in `old.svg`.
pub fn with_tool(scene: fn()) {
  scenarios.run(main.main, autostart: false, files: [("pantry", pantry), ("old.svg", "old")], scene)
}

pub fn refusal(exit_code: u8, message: Str) -> CommandResult {
  CommandResult { exit_code, stderr: "tumble: {message}\n" }
}

// The lines of the summary that follow the counts of wood.
pub fn outcome(arguments: Str, plan: Str) -> List<Text> {
  ran = run_command(arguments, input: plan)
  expect ran.exit_code == 0
  ran.stderr.lines()[3..].map(line => "{line}")
}

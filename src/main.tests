// Runs the real main on a simulated machine, for the tests in command/.
import server/scenarios { CommandResult, run_command, write_file }

pub fn with_tool(scene: fn()) { scenarios.run(main, autostart: false, scene) }

pub fn run_key(options: Str, key: [u8]) -> CommandResult {
  write_file("key.txt", key)
  run_command("{options} --key key.txt")
}

pub fn run_book(options: Str, exercises: [u8], answers: [u8]) -> CommandResult {
  write_file("ex.txt", exercises)
  write_file("ans.txt", answers)
  run_command("{options} --exercises ex.txt --answers ans.txt")
}

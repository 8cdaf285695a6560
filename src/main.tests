// Runs the real main on a simulated machine, for the tests in end_to_end/, which has a file for
// each topic. Its drawn.tests, samples.tests and technician.tests hold their other helpers.
import server/scenarios { read_file, run_command }

pub fn with_tool(scene: fn()) { scenarios.run(main, autostart: false, scene) }

// Returns what a run prints, and expects it to end well.
pub fn printed(arguments: Str, input: [u8] = []) -> Text {
  outcome = run_command(arguments, input)
  expect outcome.exit_code == 0 and outcome.stderr == ""
  outcome.stdout
}

// Returns the one line that a run fails to start with, and expects it to do nothing else.
pub fn complaint(arguments: Str) -> Text {
  before = read_file("a.txt")
  outcome = run_command(arguments, "5.3 0 7.1 104\n")
  expect outcome.exit_code == 2 and outcome.stdout == "" and read_file("a.txt") == before
  [line] = outcome.stderr.lines() else panic("there should be one line")
  line
}

// Returns the lines after a new specimen's opening, starting with the reply to its first reading.
pub fn replies(stdout: Str) -> List<Text> {
  (above, some(rest)) =
    stdout.cut_text("Measure at room temperature, 20 °C.\n") else panic("there's no opening")

  expect above.lines().filter(line => not line.starts_with("Steps include")).size == 2
  rest.lines().map(line => copy line)
}

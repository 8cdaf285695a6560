// These tests run the real main on a simulated machine.
import server/scenarios { CommandResult, run_command }

fn with_tool(scene: fn()) { scenarios.run(main, autostart: false, scene) }

fn expect_bad_option(arguments: Str, message: Str) {
  outcome = run_command(arguments)
  expect outcome.exit_code == 2 and outcome.stdout == ""
  expect outcome.stderr.contains(message)
}

test "the lab's settings come from the options" with scenarios {
  with_tool(() => {
    expect run_command("--min-step 5 --max-step 25 --oven-max 600")
      == CommandResult { stdout: "Steps of 5 to 25 °C, up to 600 °C.\n" }
  })
}

test "settings that can't work are refused" with scenarios {
  with_tool(() => {
    expect_bad_option("--min-step 0", "has to be at least 1")
    expect_bad_option("--min-step 2.5", "has to be an integer")
    expect_bad_option("--min-step 51", "--min-step is above --max-step")
    expect_bad_option("--room -1", "can't be below 0")
    expect_bad_option("--oven-max 29", "there's no room for a step")
    expect_bad_option("--max-rise 20", "has to be a fraction from 0 to 1")
    expect_bad_option("--max-rise -0.1", "has to be a fraction from 0 to 1")
  })
}

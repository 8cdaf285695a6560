// The help, and the settings that are refused. lists.tests has --include.
import server/scenarios { run_command }
import /src/lab { Lab }
import /src/main { complaint, with_tool }

test "settings that can't work are refused" with scenarios {
  with_tool(() => {
    expect complaint("--min-step 0").contains("has to be at least 1")
    expect complaint("--min-step 2.5").contains("has to be an integer")
    expect complaint("--min-step 51").contains("--min-step is above --max-step")
    expect complaint("--room -1").contains("can't be below 0")
    expect complaint("--oven-max 29").contains("there's no room for a step")
    expect complaint("--max-rise 20").contains("has to be a fraction from 0 to 1")
    expect complaint("--max-rise -0.1").contains("has to be a fraction from 0 to 1")
    expect complaint("--max-rise 1.000001").contains("has to be a fraction from 0 to 1")
    expect complaint("--max-rise 0.1234567").contains("at most 6 decimal places")
  })
}

test "the help gives each setting's real default" with scenarios {
  usual = Lab {}
  with_tool(() => {
    help = run_command("--help").stdout.lines().filter(line => line.ends_with(" by default)"))
    expect help.map(line => "{line.cut_last('(').1 else ""}") == [
      "{usual.room} by default)",
      "{usual.oven_max} by default)",
      "{usual.min_step} by default)",
      "{usual.max_step} by default)",
      "{usual.max_rise} by default)",
    ]
  })
}

test "for any other option, the last value counts" with scenarios {
  with_tool(() => {
    expect run_command("--max-rise 0.1 --max-rise 0.5").stdout.contains("by at most 50%.")
  })
}

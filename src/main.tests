// These tests run the real main on a simulated machine.
import server/scenarios { CommandResult, run_command, write_file }
import ./examples

fn with_tool(scene: fn()) { scenarios.run(main, autostart: false, scene) }

const one_well: Str = "recipe trout\n  sample 2 uL\ntest weir with trout"

test "a file and standard input give the same plan" with scenarios {
  with_tool(() => {
    write_file("survey", examples.source(one_well))
    outcome = run_command("survey")
    expect outcome.exit_code == 0 and outcome.stdout.contains("A  weir")
    expect run_command("-", input: examples.source(one_well)).stdout == outcome.stdout
  })
}

test "a mistake is reported with its line, and no plan is printed" with scenarios {
  with_tool(() => {
    write_file("survey", examples.source("test weir with pike"))
    expect run_command("survey") == CommandResult {
      exit_code: 1,
      stderr: "survey:7: 'pike' isn't a recipe that's declared above\n",
    }

    write_file("binary", [0xff])
    expect run_command("binary")
      == CommandResult { exit_code: 1, stderr: "binary: the file isn't UTF-8 text\n" }
  })
}

test "a wrong command line or a missing file exits with 2" with scenarios {
  with_tool(() => {
    expect run_command("").exit_code == 2
    expect run_command("x")
      == CommandResult { exit_code: 2, stderr: "aliquot: \"x\": no such file or folder\n" }
  })
}

test "warnings go to standard error, and don't stop the plan" with scenarios {
  with_tool(() => {
    write_file("survey", examples.source("{one_well}\nblank water with trout"))
    outcome = run_command("survey")
    expect outcome.exit_code == 0 and outcome.stdout.contains("TIPS")
    expect outcome.stderr == "survey: warning: sample 'ford' isn't tested\n"
  })
}

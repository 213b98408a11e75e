// These tests run the real main on a simulated machine.
import server/scenarios { CommandResult, run_command, write_file }
import ./testing/examples { Setup, eel, qpcr, qpcr_lab, trout }

fn with_tool(scene: fn()) { scenarios.run(main, autostart: false, scene) }

const one_well: Str = "recipe trout\n  sample 2 uL\ntest weir with trout"

test "a file and standard input give the same plan" with scenarios {
  with_tool(() => {
    write_file("survey", examples.source(one_well))
    outcome = run_command("survey")
    expect outcome.exit_code == 0 and outcome.stdout.contains("A  weir")
    expect run_command("-", input: examples.source(one_well)).stdout == outcome.stdout
  })
}

test "standard input may have CR LF, other units and names in another case" with scenarios {
  source = """
    \u{feff}plate 1 x 4 wells of 0.2 mL
    pipette P10 from 0.5µL to 10µL
    tubes of 1.5mL unusable 10 uL  # the small ones
    ingredient Water, Buffer
    sample Weir, Ford have 0.05 mL
    recipe Trout
    \tbuffer 15uL
    \tsample 10.01 µL
    test WEIR with trout
    blank water with TROUT

    """
  stdout = """
    PLATE MAP
       1      2  3  4
    A  Weir   -  -  BLANK
       Trout        Trout

    SUPPLIES (µL)
    Tube    Drawn  Unusable  Needed  Have
    Water   10.01        10   20.01     -
    Buffer     30        10      40     -
    Weir    10.01        10   20.01    50

    TRANSFERS
    Step  From    To     µL  Pipette  Tip                        Strokes

    Put the reagents in the wells.
       1  Buffer  A1     15  P10      new                        2 x 7.5
       2  Buffer  A4     15  P10      same                       2 x 7.5
       3  Water   A4  10.01  P10      new, then new each stroke  1 x 5.01 + 1 x 5

    Cover any blanks and put the reagents away. Then add the samples.
       4  Weir    A1  10.01  P10      new, then new each stroke  1 x 5.01 + 1 x 5

    TIPS
    P10     5
    In all  5

    """
  with_tool(() => {
    expect run_command("-", input: source.replace("\n", "\r\n"))
      == CommandResult { exit_code: 0, stdout, stderr: "-: warning: sample 'Ford' isn't tested\n" }
  })
}

test "a mistake is reported with its line, and no plan is printed" with scenarios {
  with_tool(() => {
    write_file("survey", examples.source("test weir with pike"))
    expect run_command("survey") == CommandResult {
      exit_code: 1,
      stderr: "survey:7: 'pike' isn't a recipe that's declared above\n",
    }

    write_file("binary", [0xff])
    expect run_command("binary")
      == CommandResult { exit_code: 1, stderr: "binary: the file isn't UTF-8 text\n" }
  })
}

test "a wrong command line or a missing file exits with 2" with scenarios {
  with_tool(() => {
    expect run_command("").exit_code == 2
    expect run_command("x")
      == CommandResult { exit_code: 2, stderr: "aliquot: \"x\": no such file or folder\n" }
  })
}

test "warnings go to standard error, and don't stop the plan" with scenarios {
  with_tool(() => {
    write_file("survey", examples.source("{one_well}\nblank water with trout"))
    outcome = run_command("survey")
    expect outcome.exit_code == 0 and outcome.stdout.contains("TIPS")
    expect outcome.stderr == "survey: warning: sample 'ford' isn't tested\n"
  })
}

// These lines begin at line 13.
fn qpcr_survey(plate: Str, lines: Str) -> Text {
  setup = Setup { ..qpcr_lab, plate, samples: "trout-dna, weir" }
  examples.source("{qpcr}\n{trout}\n{lines}\ncontrol trout-dna with trout", setup)
}

fn expect_refused(source: Str, message: Str) {
  write_file("survey", source)
  expect run_command("survey") == CommandResult { exit_code: 1, stderr: "{message}\n" }
}

test "a survey that can't be spread over its plates is refused" with scenarios {
  two_blanks = "blank water with trout repeats 2"
  with_tool(() => {
    expect_refused(
      qpcr_survey(
        "2 x 4",
        "plates up to 2\nsample ford, mill\ntest all with trout repeats 3\n{two_blanks}",
      ),
      "survey: 3 plates are needed, but the file allows 2",
    )
    expect_refused(
      qpcr_survey("2 x 4", "plates up to 50\ntest weir with trout repeats 6\n{two_blanks}"),
      "survey:14: recipe 'trout' needs 9 wells on one plate, but the plate has 8",
    )
    expect_refused(
      qpcr_survey(
        "2 x 4",
        "plates up to 2\ntest weir, trout-dna with trout\nblank water with trout",
      ),
      "survey:14: 'trout-dna' is a control, so it can't be on a 'test' line",
    )
  })
}

test "nothing is printed if a tube has enough for each plate, but not for all" with scenarios {
  lines = """
    plates up to 2
    sample eel-dna, ford
    sample mill have 16.99 uL unusable 5 uL
    {eel}
    test all with trout, eel repeats 3
    control eel-dna with eel
    blank water with trout, eel
    """
  with_tool(
    () => expect_refused(
      qpcr_survey("3 x 5", lines),
      "survey: there isn't enough in these tubes:\n"
        + "  mill has 16.99 µL, but needs 17 µL (12 µL drawn, 5 µL unusable)",
    )
  )
}

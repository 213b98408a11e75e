import ./testing/examples { experiment_of }

fn report_of(lines: Str) -> Text {
  experiment = experiment_of(lines)
  text(experiment, plan.compile(experiment))
}

test "a step shows its tips, and how it's split into strokes" {
  printed = report_of(
    "recipe trout\n  buffer 15 uL\n  sample 10.01 uL\ntest weir with trout\nblank water with trout"
  )

  expect printed.cut_text("TRANSFERS\n").1 == """
    Step  From    To     µL  Pipette  Tip                        Strokes

    Put the reagents in the wells.
       1  buffer  A1     15  P10      new                        2 x 7.5
       2  buffer  B4     15  P10      same                       2 x 7.5
       3  water   B4  10.01  P10      new, then new each stroke  1 x 5.01 + 1 x 5

    Cover any blanks and put the reagents away. Then add the samples.
       4  weir    A1  10.01  P10      new, then new each stroke  1 x 5.01 + 1 x 5

    TIPS
    P10     5
    P200    0
    In all  5

    """
}

test "the supplies say how much each tube has to start with" {
  printed = report_of(
    "sample mill have 50 uL\nrecipe trout\n  buffer 8 uL\n  sample 2 uL\ntest mill with trout"
  )

  expect printed.contains("""
    SUPPLIES (µL)
    Tube    Drawn  Unusable  Needed  Have
    buffer      8        10      18     -
    mill        2        10      12    50
    """)
}

test "the blanks are covered before the control, on a plate with no other sample" {
  printed = report_of(
    "recipe trout\n  sample 2 uL\ntest weir with trout\ncontrol ford with trout\n"
      + "blank water with trout\nwithdraw weir"
  )

  expect printed.lines().filter(line => line.starts_with("Cover"))
    == ["Cover any blanks and put the reagents away. Then add the controls."]
}

import ./compiler
import ./testing/bench
import ./testing/examples { Setup, eel, qpcr, qpcr_lab, trout }

// Returns a line for each tube of the printed plan, such as "90 µL: A1, A2, mix 3".
fn tubes_for(plate: Str, tube: Int, lines: Str) -> List<Text> {
  printed = compiler.compile(examples.source(lines, Setup { ..qpcr_lab, plate, tube })).report
  printed.lines().filter_map(line => {
    ["Make", amount, "µL", "of", "mix", number, ..] = line.words().list() else return none
    "{amount} µL: {bench.filled_from(printed, "mix {number}").join(", ")}"
  })
}

test "each recipe's blanks are spread over the tubes of its own mix" {
  lines = """
    spare 10%
    {qpcr}
    {trout}
    {eel}
    test weir, ford with trout, eel repeats 3
    blank water with trout, eel repeats 2
    """
  expect tubes_for("4 x 4", 110, lines) == [
    "90 µL: A1, A2, A3, D1",
    "90 µL: A4, B1, B2, D2",
    "90 µL: B3, B4, C1, D3",
    "90 µL: C2, C3, C4, D4",
  ]
}

test "a sample and its blank begin the next tube, if there's only room for one of them" {
  lines = """
    recipe low
      master-mix 10 uL
      water 7 uL
      assay 1 uL
      sample 2 uL
    recipe high from low
      sample 5 uL
    test weir, ford with low, high
    blank water with low, high
    """
  expect tubes_for("2 x 4", 100, lines) == ["72 µL: A1, A2, B3", "72 µL: A3, A4, B4"]
}

test "the last tubes go without, if there are too few blanks" {
  lines = "{qpcr}\n{trout}\ntest all with trout repeats 3\nblank water with trout repeats 2"
  expect tubes_for("3 x 4", 100, lines)
    == ["90 µL: A1, A2, A3, C3", "90 µL: A4, B1, B2, C4", "72 µL: B3, B4, C1"]
}

test "a sample goes alone if no tube could serve two wells" {
  recipe = "recipe trout\n  probe 0.25 uL\n  sample 2 uL\n  water to 20 uL"
  expect tubes_for("1 x 4", 40, "{recipe}\ntest weir with trout\nblank water with trout")
    == ["36 µL: A1", "36 µL: A4"]
}

// A tube of 80 µL serves three wells of these, and one for fewer saves no transfers.
const two_parts: Str = """
  recipe low
    master-mix 10 uL
    water 8 uL
    sample 2 uL
  recipe high from low
    sample 5 uL
  """

test "a blank is only taken back from a tube that isn't made if another tube would have none" {
  lines =
    "{two_parts}\ntest weir with low, high\ntest ford, mill with low\nblank water with low, high"
  expect tubes_for("2 x 4", 80, lines) == ["72 µL: A3, A4, B3"]

  // The tube for A2 is full before the last wells of `low` are served, and they get no tube.
  expect tubes_for("2 x 4", 80, lines.replace("test ford,", "test ford with high\ntest ford,"))
    == ["72 µL: A2, A3, B4"]
}

test "wells whose own tubes aren't made take the shared mix in plate order, with their blanks" {
  lines = """
    recipe base
      master-mix 5 uL
      assay 1 uL
      probe 1 uL
      sample 2 uL
    recipe trout from base
      water 10 uL
    recipe eel from base
      water 11 uL
    test all with trout, eel
    blank water with trout, eel
    """
  expect tubes_for("2 x 4", 42, lines) == ["42 µL: A1, A2, A3, B3", "42 µL: A4, B1, B2, B4"]
}

test "a mix does without the one inside it, if that's what keeps a tube from serving two wells" {
  lines = """
    ingredient dye
    {qpcr}
      dye 1 uL
    recipe trout from qpcr
      assay 0.25 uL
    recipe eel from qpcr
      probe 0.25 uL
    test weir with trout, eel
    blank water with trout, eel
    """
  expect tubes_for("1 x 4", 60, lines) == ["54 µL: A1, A3", "54 µL: A2, A4"]

  // With no blank to bring along, nothing is gained.
  expect tubes_for("1 x 4", 60, lines.replace("blank water", "test ford"))
    == ["36 µL: A1", "36 µL: A3", "36 µL: A2", "36 µL: A4"]
}

// One tube of mix serves 82 wells, which is just what the samples take.
fn full_tube_with(blanks: Int) -> Text {
  pipettes = qpcr_lab.pipettes + ["P1000 from 100 uL to 1000 uL"]
  examples.source(
    "{qpcr}\n{trout}\ntest all with trout repeats 41\nblank water with trout repeats {blanks}",
    Setup { ..qpcr_lab, plate: "8 x 12", pipettes, samples: "weir, ford" },
  )
}

// The wells from A1 to G9 of a plate of 96.
fn first_81_wells() -> List<Text> {
  List.filled_by(81, at => "{Char('A' + u8(at / 12))}{at % 12 + 1}")
}

test "each tube of mix that fills a sample's well fills a blank too" {
  output = compiler.compile(full_tube_with(blanks: 6))
  expect bench.filled_from(output.report, "mix 2") == ["G10", "H8", "H9", "H10", "H11", "H12"]
  expect bench.filled_from(output.report, "mix 1") == first_81_wells() + ["H7"]
  expect output.warnings == []
}

test "an only blank is filled from the mix, and the last sample's well from the stocks" {
  output = compiler.compile(full_tube_with(blanks: 1))
  expect bench.filled_from(output.report, "assay") == ["mix 1", "G10"]
  expect bench.filled_from(output.report, "mix 1") == first_81_wells() + ["H12"]
  expect output.warnings == []
}

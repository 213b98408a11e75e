import ./testing/examples { Setup, experiment_of }

fn map_of(lines: Str, setup: Setup = Setup {}) -> List<Text> {
  experiment = experiment_of(lines, setup)
  draw(experiment, layout.assign(experiment, experiment.requests)).lines().map(line => copy line)
}

test "each well shows its sample and its recipe" {
  expect map_of("recipe trout\n  sample 2 uL\ntest all with trout\nblank water with trout") == [
    "   1      2      3  4",
    "A  weir   ford   -  -",
    "   trout  trout",
    "B  -      -      -  BLANK",
    "                    trout",
  ]
}

test "a map that's too wide for a page is cut between columns" {
  name = "r".repeat(40)
  lines = map_of("recipe {name}\n  sample 2 uL\ntest all with {name} repeats 2")
  expect lines.all(line => line.size <= page_width)
  expect lines.map(line => line.words().list().join(" ")) == [
    "1 2",
    "A weir weir",
    "{name} {name}",
    "B - -",
    "",
    "3 4",
    "A ford ford",
    "{name} {name}",
    "B - -",
  ]
}

test "the rows after Z are labeled as their wells are named" {
  tall = Setup { plate: "32 x 1" }
  lines = map_of("recipe trout\n  sample 2 uL\nblank water with trout", tall)
  expect lines[26..]
    == ["Z   -", "AA  -", "AB  -", "AC  -", "AD  -", "AE  -", "AF  BLANK", "    trout"]
}

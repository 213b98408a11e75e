import ./testing/examples { experiment_of }

const recipes: Str = "recipe trout\n  sample 2 uL\nrecipe eel\n  sample 3 uL"

fn wells_for(lines: Str) -> List<Reaction?> {
  experiment = experiment_of(lines)
  assign(experiment, experiment.requests)
}

test "repeats are side by side, and blanks go last wherever they're written" {
  wells = wells_for("{recipes}\nblank water with trout\ntest all with trout repeats 2")
  weir = Reaction { recipe: 0, subject: :sample(0) }
  ford = Reaction { recipe: 0, subject: :sample(1) }
  expect wells
    == [weir, weir, ford, ford, none, none, none, Reaction { recipe: 0, subject: :blank(0) }]
}

test "controls take the first wells, in the order of their lines and a recipe at a time" {
  lines = "sample mill\ntest mill with trout, eel\ncontrol ford, weir with eel, trout"
  wells = wells_for("{recipes}\n{lines}\ncontrol ford with eel")
  expect wells.filter_map(well => well).map(reaction => (reaction.recipe, reaction.subject)) == [
    (1, :sample(1)),
    (1, :sample(0)),
    (0, :sample(1)),
    (0, :sample(0)),
    (1, :sample(1)),
    (0, :sample(2)),
    (1, :sample(2)),
  ]
}

test "a plate can be filled, but not overfilled" {
  full = "{recipes}\ntest all with trout, eel repeats 2"
  expect wells_for(full).map(well => well?.recipe) == [0, 0, 0, 0, 1, 1, 1, 1]
  expect wells_for("{full}\nblank water with eel") fails Mistake {
    line: none,
    message: "9 wells are needed, but the plate has 8",
  }
}

test "wells are named by row and column" {
  plate = Plate { rows: 32, columns: 48, well_capacity: 10 }
  expect [0, 47, 48, 1247, 1248, 1535].map(well => well_name(plate, well))
    == ["A1", "A48", "B1", "Z48", "AA1", "AF48"]
}

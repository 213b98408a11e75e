import ./testing/examples { experiment_of }

test "reagents come first, then the blanks' stand-ins, and then one sample at a time" {
  experiment = experiment_of(
    "recipe trout\n  sample 2 uL\nrecipe eel\n  sample 3 uL\n"
      + "test all with trout, eel\nblank buffer with eel"
  )

  fill = Fill { from: :ingredient(0), to: :well(0), volume: 9 }
  expect list(experiment, layout.assign(experiment, experiment.requests), [fill]) == [
    Transfer { from: :reagent(:ingredient(0)), to: :well(0), volume: 9 },
    Transfer { from: :reagent(:ingredient(1)), to: :well(7), volume: 3 },
    Transfer { from: :sample(0), to: :well(0), volume: 2 },
    Transfer { from: :sample(0), to: :well(2), volume: 3 },
    Transfer { from: :sample(1), to: :well(1), volume: 2 },
    Transfer { from: :sample(1), to: :well(3), volume: 3 },
  ]
}

test "controls go in after the other samples, in the order that they're declared" {
  experiment = experiment_of(
    "sample mill\nrecipe trout\n  sample 2 uL\ncontrol ford, weir with trout\ntest all with trout"
  )

  expect list(experiment, layout.assign(experiment, experiment.requests), [])
      .map(move => (move.from, move.to))
    == [(:sample(2), :well(2)), (:sample(0), :well(1)), (:sample(1), :well(0))]
}

import ./testing/examples { Setup, experiment_of }
import ./plan

test "a volume that no pipette can measure is reported at its recipe" {
  expect plan.compile(
    experiment_of("recipe trout\n  sample 0.49 uL\ntest all with trout")
  ) fails Mistake { line: 7, message: "no pipette can measure 0.49 µL of weir for recipe 'trout'" }
}

test "an ingredient is refused if even a full tube of mix has too little of it to measure" {
  lines = "recipe trout\n  water 100 uL\n  probe 0.03 uL\n  sample 2 uL\ntest all with trout"
  expect plan.compile(experiment_of(lines.replace("0.03", "0.04"))).plates
      .map(plate => plate.steps.size)
    == [6]
  expect plan.compile(experiment_of(lines)) fails Mistake {
    line: 7,
    message: "no pipette can measure 0.03 µL of probe for recipe 'trout', even in a mix that fills a tube",
  }
}

test "the ingredient that's blamed is the one that no mix can help" {
  lines = "recipe trout\n  water 100 uL\n  buffer 40 uL\n  primer 0.4 uL\n  probe 0.01 uL"
  small_tubes = Setup { tube: 20 }
  expect plan.compile(
    experiment_of("{lines}\n  sample 2 uL\ntest all with trout", small_tubes)
  ) fails Mistake {
    line: 7,
    message: "no pipette can measure 0.01 µL of probe for recipe 'trout', even in a mix that fills a tube",
  }
}

test "a full tube isn't blamed if it could be made, but its portion couldn't be measured" {
  lines = "recipe trout\n  primer 0.2 uL\n  probe 0.2 uL\n  sample 2 uL\ntest all with trout"
  expect plan.compile(experiment_of(lines)) fails Mistake {
    line: 7,
    message: "no pipette can measure 0.2 µL of primer for recipe 'trout', and no way was found to premix it",
  }
}

test "a full tube isn't blamed if there's nothing to mix the ingredient with" {
  lines = "recipe trout\n  probe 0.2 uL\n  sample 2 uL\ntest all with trout"
  expect plan.compile(experiment_of(lines)) fails Mistake {
    line: 7,
    message: "no pipette can measure 0.2 µL of probe for recipe 'trout', and no way was found to premix it",
  }
}

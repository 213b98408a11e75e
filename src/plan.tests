import ./examples { experiment_of }

test "a volume that no pipette can measure is reported at its recipe" {
  expect compile(
    experiment_of("recipe trout\n  sample 0.49 uL\ntest all with trout")
  ) fails Mistake { line: 7, message: "no pipette can measure 0.49 µL of weir for recipe 'trout'" }
}

test "an ingredient is refused if even a full tube of mix has too little of it to measure" {
  lines = "recipe trout\n  water 100 uL\n  probe 0.03 uL\n  sample 2 uL\ntest all with trout"
  expect compile(experiment_of(lines.replace("0.03", "0.04"))).steps.size == 6
  expect compile(experiment_of(lines)) fails Mistake {
    line: 7,
    message: "no pipette can measure 0.03 µL of probe for recipe 'trout', even in a mix that fills a tube",
  }
}

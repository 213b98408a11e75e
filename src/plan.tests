import ./examples { experiment_of }

test "a volume that no pipette can measure is reported at its recipe" {
  expect compile(
    experiment_of("recipe trout\n  sample 0.49 uL\ntest all with trout")
  ) fails Mistake { line: 7, message: "no pipette can measure 0.49 µL of weir for recipe 'trout'" }
}

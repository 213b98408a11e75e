import ./testing/examples { experiment_of }

// Draws 6 µL of dye and 2 µL of mill, which are declared with these words after their names.
fn supplies_with(dye: Str, mill: Str) -> List<Supply> {
  experiment = experiment_of(
    "ingredient dye {dye}\nsample mill {mill}\nsample empty have 0 uL\n"
      + "recipe trout\n  sample 2 uL\ntest mill with trout"
  )

  of_dye = Transfer { from: :reagent(:ingredient(5)), to: :well(0), volume: 3 }
  list(experiment, [of_dye, of_dye, Transfer { from: :sample(2), to: :well(0), volume: 2 }])
}

test "only the tubes that are drawn from are needed, each with its unusable remainder" {
  expect supplies_with("", "unusable 0.5 uL").map(supply => (supply.stock.name, supply.needed))
    == [("dye", 16), ("mill", 2.5)]
}

test "a tube may be drawn down to its remainder, but no further" {
  expect supplies_with("have 16 uL", "have 2 uL unusable 0 uL").size == 2
  expect supplies_with("have 15.99 uL", "have 2 uL unusable 0.01 uL") fails Mistake {
    message: """
      there isn't enough in these tubes:
        dye has 15.99 µL, but needs 16 µL (6 µL drawn, 10 µL unusable)
        mill has 2 µL, but needs 2.01 µL (2 µL drawn, 0.01 µL unusable)
      """,
    ..,
  }
}

import ./equipment { Percent, Plate, Tubes }
import ./pipettes { Pipette }

fn equipment_with(spare: Percent = 0, least: Amount = 0.5, most: Amount = 10) -> Equipment {
  Equipment {
    plate: Plate { rows: 8, columns: 12, well_capacity: 200 },
    pipettes: [Pipette { name: "P", least, most }],
    tubes: Tubes { capacity: 1500, unusable: 10 },
    spare,
  }
}

fn parts_of(volumes: [Amount]) -> List<Part> {
  volumes.map(volume => Part { component: :ingredient(0), volume })
}

test "a tube holds what's drawn, its remainder, and a spare for its wells" {
  expect portions_needed(Load { for_wells: 20 }, 10, equipment_with()) == 21
  expect portions_needed(Load { for_wells: 20 }, 9.99, equipment_with()) == 22
  expect portions_needed(Load { for_wells: 20 }, 10, equipment_with(spare: 10)) == 23
  expect portions_needed(Load { for_mixes: 20 }, 10, equipment_with(spare: 10)) == 21
  expect usable_portions(21, 10, equipment_with(spare: 10)) == 20
}

test "a mix is scaled up until its smallest part can be measured" {
  parts = parts_of([10, 0.04])
  expect smallest_batch(parts, 2, 100, equipment_with()) == 13
  expect smallest_batch(parts, 20, 100, equipment_with()) == 20
  expect smallest_batch(parts, 2, 12, equipment_with()) is none
}

test "a pipette of one fixed volume only makes some sizes" {
  fixed = equipment_with(least: 10, most: 10)
  expect smallest_batch(parts_of([5, 2]), 1, 25, fixed) == 10
  expect largest_batch(parts_of([5, 2]), 1, 25, fixed) == 20
  expect largest_batch(parts_of([5, 2]), 1, 9, fixed) is none
}

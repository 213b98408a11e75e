const p200 = Pipette { name: "P200", least: 20, most: 200 }
const p20 = Pipette { name: "P20", least: 2, most: 20 }

test "the smallest pipette that needs the fewest strokes is chosen" {
  expect measure([p200, p20], 20) == Strokes { pipette: 1, count: 1, each: 20, larger: 0 }
  expect measure([p200, p20], 20.01) == Strokes { pipette: 0, count: 1, each: 20.01, larger: 0 }
}

test "a large volume is split evenly, so that no stroke is left too small" {
  expect measure([p20], 20.01) == Strokes { pipette: 0, count: 2, each: 10, larger: 1 }
  expect measure([p200], 600) == Strokes { pipette: 0, count: 3, each: 200, larger: 0 }
}

test "a volume below every pipette, or between two strokes of a narrow one, is refused" {
  narrow = Pipette { name: "narrow", least: 10, most: 11 }
  expect measure([p200, p20], 1.99) is none
  expect measure([narrow], each(11.01, 19.99)) is none
  expect measure([narrow], each(11, 20)) is not none
  expect measure([], 5) is none
}

test "can_measure agrees with measure" (pipettes: List<Pipette>, amount: Amount) {
  expect can_measure(pipettes, amount) == (measure(pipettes, amount) is not none)
}

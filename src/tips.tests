import ./transfers { Source }
import ./volume { Amount }

const available: List<Pipette> = [
  Pipette { name: "P10", least: 1, most: 10 },
  Pipette { name: "P200", least: 50, most: 200 },
]

const water = Source.reagent(:ingredient(0))
const probe = Source.reagent(:ingredient(1))
const weir = Source.sample(0)

fn steps_of(moves: [(Source, Size, Amount)]) -> List<Step> {
  assign(moves.map(((from, well, volume)) => Transfer { from, to: :well(well), volume }), available)
}

fn tips_of(moves: [(Source, Size, Amount)]) -> List<(Int, Int)> {
  steps_of(moves).map(step => (step.first_tip, step.last_tip))
}

test "one tip puts a reagent in any number of empty wells" {
  expect tips_of([(water, 0, 5), (water, 1, 30), (water, 2, 5)]) == [(1, 1), (1, 1), (1, 1)]
}

test "another source or another pipette takes a new tip" {
  expect tips_of([(water, 0, 5), (probe, 1, 5), (probe, 2, 60)]) == [(1, 1), (2, 2), (3, 3)]
}

test "a tip that has entered another liquid doesn't go back to its tube" {
  expect tips_of([(probe, 0, 5), (water, 1, 5), (water, 0, 20), (water, 2, 5)])
    == [(1, 1), (2, 2), (2, 3), (4, 4)]
}

test "every stroke of a sample takes a new tip, even into an empty well" {
  expect tips_of([(weir, 0, 5), (weir, 1, 30), (water, 2, 5)]) == [(1, 1), (2, 4), (5, 5)]
}

test "tips are counted for each pipette" {
  expect count(steps_of([(water, 0, 60), (water, 1, 60), (weir, 0, 20), (weir, 1, 1)]), 2) == [3, 1]
}

expect steps_of([(water, 0, 0.99)]) fails Unmeasurable { .. }

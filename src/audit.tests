import ./testing/examples { experiment_of }

const water = Source.reagent(:ingredient(0))
const buffer = Source.reagent(:ingredient(1))
const mix = Source.reagent(:mix(0))

// Fills A1 and the blank from a mix that's left with just its unusable remainder.
const right: List<Transfer> = [
  Transfer { from: water, to: :mix(0), volume: 18 },
  Transfer { from: buffer, to: :mix(0), volume: 12 },
  Transfer { from: mix, to: :well(0), volume: 10 },
  Transfer { from: mix, to: :well(7), volume: 10 },
  Transfer { from: water, to: :well(7), volume: 2 },
  Transfer { from: :sample(0), to: :well(0), volume: 2 },
]

fn accepts(moves: [Transfer]) -> Bool {
  experiment = experiment_of(
    "recipe trout\n  water 6 uL\n  buffer 4 uL\n  sample 2 uL\n"
      + "test weir with trout\nblank water with trout"
  )

  passes(experiment, layout.assign(experiment, experiment.requests), moves)
}

fn with_mix_of(of_water: Volume, of_buffer: Volume) -> List<Transfer> {
  var moves = copy right
  (moves[0].volume, moves[1].volume) = (of_water, of_buffer)
  moves
}

expect accepts(right)

test "a transfer that's missing, or off by the smallest step, is caught" {
  at = each(0..right.size)
  var missing = copy right, off = copy right
  _ = missing.remove(at)
  off[at].volume += each(Volume.units(1), Volume.units(-1))
  expect not accepts(missing) and not accepts(off)
}

test "a mix that's overdrawn, overflows or has the wrong proportions is caught" {
  expect accepts(with_mix_of(900, 600))
  expect not accepts(with_mix_of(17.97, 11.98))
  expect not accepts(with_mix_of(900.03, 600.02))
  expect not accepts(with_mix_of(15, 15))
}

test "a mix that's used before it's finished is caught" {
  var early = with_mix_of(180, 120)
  early.swap(1, 2)
  expect not accepts(early)
}

test "a sample in the wrong place is caught" {
  var in_blank = copy right, swapped = copy right
  in_blank[4].from = :sample(0)
  swapped[5].from = :sample(1)
  expect not accepts(in_blank) and not accepts(swapped)
}

test "anything in an empty well, or off the plate, is caught" {
  expect not accepts(right + [Transfer { from: water, to: :well(each(1, 8)), volume: 1 }])
}

test "a draw from a mix that was never made is caught" {
  expect not accepts([Transfer { from: mix, to: :well(0), volume: 10 }])
}

test "a share that would have to be rounded is caught" {
  enough = with_mix_of(180, 120)
  expect accepts(enough + [Transfer { from: mix, to: :mix(1), volume: 0.05 }])
  expect not accepts(enough + [Transfer { from: mix, to: :mix(1), volume: 0.04 }])
}

const wells: List<Reaction?> = [
  Reaction { recipe: 0, subject: :sample(0) },
  Reaction { recipe: 0, subject: :blank(0) },
  Reaction { recipe: 1, subject: :blank(0) },
]

// Tube 0 goes into the sample's well, and then these tubes go into these targets.
fn is_vouched_for(pours: [(Size, Target)]) -> Bool {
  var moves: List<Transfer> = [Transfer { from: :reagent(:mix(0)), to: :well(0), volume: 1 }]
  for (tube, to) in pours {
    moves.push(Transfer { from: :reagent(:mix(tube)), to, volume: 1 })
  }

  unvouched(wells, moves).is_empty()
}

test "a blank vouches for a tube that reaches it, through any number of mixes" {
  expect is_vouched_for([(0, :well(1))])
  expect is_vouched_for([(0, :mix(1)), (1, :mix(2)), (2, :well(1))])
}

test "a blank doesn't vouch for another recipe, or for a tube that's only made like its own" {
  expect not is_vouched_for([(0, :well(2))])
  expect not is_vouched_for([(2, :mix(0)), (2, :mix(1)), (1, :well(1))])
}

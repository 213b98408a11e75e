// Replays a plan's transfers, following every liquid, to check that they do what the recipes say.
// It uses none of the code that chooses and sizes the mixes, so a mistake there can't hide here.
import ./equipment { Tubes }
import ./experiment { Experiment }
import ./layout { Reaction }
import ./transfers { Source, Target, Transfer }
import ./volume { Volume }

// How much of each ingredient and sample a tube or a well holds.
type Contents = Map<Source, Volume>

// Whether every well ends with exactly its recipe, every other well stays empty, nothing overflows,
// and no tube of mix is drawn below its unusable remainder.
pub fn passes(experiment: Experiment, wells: [Reaction?], moves: [Transfer]) -> Bool {
  tubes = experiment.equipment.tubes
  var bench = Map<Target, Contents>()
  for transfer in moves {
    moved = draw(edit bench, transfer, tubes) else return false
    edit contents = bench.get_or_insert(transfer.to, Map())
    for liquid, amount in moved { contents.get_or_insert(liquid, 0) += amount }
    capacity = match transfer.to {
      :mix(_) => tubes.capacity
      :well(well) => if well < wells.size {
        experiment.equipment.plate.well_capacity
      } else {
        return false
      }
    }

    if level(contents) > capacity { return false }
  }

  for well, assigned in wells {
    wanted: Contents? = assigned.map(reaction => recipe_contents(experiment, reaction))
    if bench.get(:well(well)) != wanted { return false }
  }

  true
}

fn level(contents: Contents) -> Volume { contents.values().sum() }

// Takes a transfer's liquid out of its source. Returns none if a mix is too low for that, or if the
// share of one of its ingredients isn't exact.
fn draw(edit bench: Map<Target, Contents>, transfer: Transfer, tubes: Tubes) -> Contents? {
  :reagent(:mix(tube)) =
    transfer.from else return Map.of_pairs([(transfer.from, Volume(transfer.volume))])
  edit contents = bench.get(:mix(tube)) else return none
  before = level(contents)
  if before - transfer.volume < tubes.unusable { return none }

  var moved: Contents = Map()
  for liquid, edit amount in contents {
    scaled = amount.units * transfer.volume.units
    if scaled % before.units != 0 { return none }
    share = Volume.units(scaled / before.units)
    moved[liquid] = share
    amount -= share
  }

  moved
}

fn recipe_contents(experiment: Experiment, reaction: Reaction) -> Contents {
  recipe = experiment.recipes[reaction.recipe]
  var contents: Contents = Map()
  for dose in recipe.doses {
    contents[:reagent(:ingredient(dose.ingredient))] = dose.volume
  }

  subject: Source = match reaction.subject {
    :sample(sample) => :sample(sample)
    :blank(stand_in) => :reagent(:ingredient(stand_in))
  }

  contents.get_or_insert(subject, 0) += recipe.sample_volume
  contents
}

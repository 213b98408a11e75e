// Replays a plan's transfers, following every liquid, to check that they do what the recipes say.
// It uses none of the code that chooses and sizes the mixes, so a mistake there can't hide here.
import ./equipment { Equipment, Tubes }
import ./experiment { Experiment, Recipe, Subject }
import ./layout { Reaction }
import ./liquids
import ./transfers { Source, Target, Transfer }
import ./volume { Amount, Volume }

// How much of each ingredient and sample there is in some liquid.
type Contents = Map<Source, Volume>

// A well, or a tube of mix.
data Vessel { level: Volume = 0, contents: Contents = Map() }

type Bench = Map<Target, Vessel>

spec fn amount_in(contents: Contents, liquid: Source) -> Int { contents.get(liquid)?.units else 0 }
spec fn level_on(bench: Bench, vessel: Target) -> Int { bench.get(vessel)?.level.units else 0 }

spec fn held_on(bench: Bench, vessel: Target, liquid: Source) -> Int {
  if bench.get(vessel) is some(found) { amount_in(found.contents, liquid) } else { 0 }
}

// Whether the bench is as these transfers leave it.
spec fn follows(bench: Bench, moves: [Transfer]) -> Bool {
  (every vessel: Target { level_on(bench, vessel) == liquids.level(moves, vessel) })
    and every vessel: Target {
      every liquid: Source {
        held_on(bench, vessel, liquid) == liquids.held(moves, vessel, liquid)
      }
    }
}

// Whether every well ends with exactly its recipe, every other well stays empty, nothing overflows,
// and no tube of mix is drawn below its unusable remainder.
pub fn passes(experiment: Experiment, wells: [Reaction?], moves: [Transfer]) -> Bool {
  claim if result { liquids.fills_wells(experiment, wells, moves) }
  claim if result { liquids.shares_are_exact(moves) }
  claim if result { liquids.overdraws_no_mix(experiment.equipment, moves) }
  claim if result {
    liquids.spills_nothing(experiment.equipment, wells.size, moves)
  }

  bench = replay(experiment.equipment, wells.size, moves) else return false
  for well, assigned in wells {
    if assigned is some(reaction) {
      recipe = experiment.recipes[reaction.recipe]
      found = bench.get(:well(well)) else return false
      if found != filled_well(recipe, reaction.subject) { return false }
    } else if bench.has(:well(well)) {
      return false
    }
  }

  true
}

// Returns none if a transfer can't be made as it's written.
fn replay(equipment: Equipment, well_count: Size, moves: [Transfer]) -> Bench? {
  claim if result is some(bench) { follows(bench, moves) }
  claim if result is not none { liquids.shares_are_exact(moves) }
  claim if result is not none { liquids.overdraws_no_mix(equipment, moves) }
  claim if result is not none { liquids.spills_nothing(equipment, well_count, moves) }

  var bench: Bench = Map()
  for at, transfer in moves {
    // This ties the replay to the plain model in liquids.stet, which the rules are stated in.
    invariant follows(bench, moves[..at])

    level = try carry_out(edit bench, transfer, equipment.tubes, proof_only(moves[..at]))
    fits = match transfer.to {
      :mix(_) => level <= equipment.tubes.capacity
      :well(well) => well < well_count and level <= equipment.plate.well_capacity
    }

    if not fits { return none }
  }

  bench
}

// Returns the level in the transfer's target, or none if its source is a mix that can't supply it.
fn carry_out(
  edit bench: Bench,
  transfer: Transfer,
  tubes: Tubes,
  earlier: ProofOnly<[Transfer]>,
) -> Volume? {
  proved require follows(bench, earlier)
  claim if result is not none { follows(bench, earlier + [transfer]) }
  claim if result is some(level) {
    level.units == liquids.level(earlier + [transfer], transfer.to)
  }

  claim if result is not none and transfer.from is :reagent(:mix(tube)) {
    liquids.level(earlier, :mix(tube)) - transfer.volume.units >= tubes.unusable.units
      and every liquid: Source {
        liquids.divides_exactly(
          liquids.held(earlier, :mix(tube), liquid),
          transfer.volume.units,
          liquids.level(earlier, :mix(tube)),
        )
      }
  }

  moved = if transfer.from is :reagent(:mix(tube)) {
    edit source = try bench.get(:mix(tube))
    if source.level - transfer.volume < tubes.unusable { return none }
    try source.draw(transfer.volume)
  } else {
    Vessel {
      level: transfer.volume,
      contents: Map.of_pairs([(transfer.from, Volume(transfer.volume))]),
    }
  }

  edit target = bench.get_or_insert(transfer.to, Vessel {})
  target.pour_in(moved)
  target.level
}

// Takes the same share of each liquid. Returns none if one of those shares isn't exact.
fn Vessel.draw(edit self, volume: Amount) -> Vessel? {
  require volume <= @level
  claim if result is some(moved) { moved.level == volume and @level == old @level - volume }
  claim if result is some(moved) {
    every liquid: Source {
      before = amount_in(old @contents, liquid)
      amount_in(moved.contents, liquid) == liquids.share(before, volume.units, (old @level).units)
        and liquids.divides_exactly(before, volume.units, (old @level).units)
        and amount_in(@contents, liquid) == before - amount_in(moved.contents, liquid)
    }
  }

  var moved: Contents = Map()
  for liquid, edit amount in @contents {
    scaled = amount.units * volume.units
    if scaled % @level.units != 0 { return none }
    share = Volume.units(scaled / @level.units)
    moved[liquid] = share
    amount -= share
  }

  @level -= volume
  Vessel { level: volume, contents: moved }
}

fn Vessel.pour_in(edit self, added: Vessel) {
  claim @level == old @level + added.level
  claim every liquid: Source {
    amount_in(@contents, liquid)
      == amount_in(old @contents, liquid) + amount_in(added.contents, liquid)
  }

  @level += added.level
  for liquid, amount in added.contents { @contents.get_or_insert(liquid, 0) += amount }
}

fn filled_well(recipe: Recipe, subject: Subject) -> Vessel {
  claim result.level.units
    == recipe.doses.sum(dose => dose.volume.units) + recipe.sample_volume.units
  claim every liquid: Source {
    amount_in(result.contents, liquid) == liquids.wanted(recipe, subject, liquid)
  }

  var contents: Contents = Map()
  for at, dose in recipe.doses {
    invariant every liquid: Source {
      amount_in(contents, liquid) == liquids.dosed(recipe.doses[..at], liquid)
    }

    contents.get_or_insert(:reagent(:ingredient(dose.ingredient)), 0) += dose.volume
  }

  added: Source = match subject {
    :sample(sample) => :sample(sample)
    :blank(stand_in) => :reagent(:ingredient(stand_in))
  }

  contents.get_or_insert(added, 0) += recipe.sample_volume
  Vessel { level: recipe.total(), contents }
}

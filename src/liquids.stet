// What a list of transfers does to the liquids on the bench, and the rules about that. It's only
// for claims, so it's slow and plain. Amounts are in hundredths of a microliter.
//
// A liquid is known by the tube of ingredient or sample that it came from. A mix is taken to be
// evenly mixed whenever it's drawn from.
import ./equipment { Equipment }
import ./experiment { Dose, Experiment, Recipe, Subject }
import ./layout { Reaction }
import ./transfers { Source, Target, Transfer }

pub spec fn draws_from(transfer: Transfer, vessel: Target) -> Bool {
  vessel is :mix(tube) and transfer.from == :reagent(:mix(tube))
}

// All that has been put in a well or a tube of mix, less all that has been drawn from it.
pub spec fn level(moves: [Transfer], vessel: Target) -> Int {
  moves.sum(transfer => if transfer.to == vessel { transfer.volume.units } else { 0 })
    - moves.sum(transfer => if draws_from(transfer, vessel) { transfer.volume.units } else { 0 })
}

// How much of one liquid a well or a tube of mix ends up with.
pub spec fn held(moves: [Transfer], vessel: Target, liquid: Source) -> Int {
  last = moves.last() else return 0
  earlier = moves[..moves.size - 1]
  carried = if last.from is :reagent(:mix(tube)) {
    share(held(earlier, :mix(tube), liquid), last.volume.units, level(earlier, :mix(tube)))
  } else if last.from == liquid {
    last.volume.units
  } else {
    0
  }

  held(earlier, vessel, liquid)
    + (if last.to == vessel { carried } else { 0 })
    - (if draws_from(last, vessel) { carried } else { 0 })
}

// What's drawn of a liquid, when `drawn` is taken from a tube that holds `whole` in all.
pub spec fn share(amount: Int, drawn: Int, whole: Int) -> Int {
  if whole > 0 { amount * drawn / whole } else { 0 }
}

// No share is rounded, so `held` is the true amount.
pub spec fn shares_are_exact(moves: [Transfer]) -> Bool {
  every at, transfer in moves {
    if transfer.from is :reagent(:mix(tube)) {
      every liquid: Source {
        divides_exactly(
          held(moves[..at], :mix(tube), liquid),
          transfer.volume.units,
          level(moves[..at], :mix(tube)),
        )
      }
    }
  }
}

pub spec fn divides_exactly(amount: Int, drawn: Int, whole: Int) -> Bool {
  share(amount, drawn, whole) * whole == amount * drawn
}

// How much of one liquid a recipe asks for, in a well of this subject.
pub spec fn wanted(recipe: Recipe, subject: Subject, liquid: Source) -> Int {
  is_subject = match subject {
    :sample(sample) => liquid == :sample(sample)
    :blank(stand_in) => liquid == :reagent(:ingredient(stand_in))
  }

  dosed(recipe.doses, liquid) + (if is_subject { recipe.sample_volume.units } else { 0 })
}

pub spec fn dosed(doses: [Dose], liquid: Source) -> Int {
  doses.sum(dose => if liquid == :reagent(:ingredient(dose.ingredient)) {
    dose.volume.units
  } else {
    0
  })
}

// A well has its recipe's volume, with the right amount of each liquid and none of any other.
pub spec fn holds_recipe(moves: [Transfer], well: Size, recipe: Recipe, subject: Subject) -> Bool {
  level(moves, :well(well))
      == recipe.doses.sum(dose => dose.volume.units) + recipe.sample_volume.units
    and every liquid: Source {
      held(moves, :well(well), liquid) == wanted(recipe, subject, liquid)
    }
}

// Each well that's assigned ends with exactly its recipe, and the others stay empty.
pub spec fn fills_wells(experiment: Experiment, wells: [Reaction?], moves: [Transfer]) -> Bool {
  every well, assigned in wells {
    if assigned is some(reaction) {
      experiment.recipes.get(reaction.recipe) is some(recipe)
        and holds_recipe(moves, well, recipe, reaction.subject)
    } else {
      level(moves, :well(well)) == 0
    }
  }
}

// Each draw from a tube of mix leaves its unusable remainder there.
pub spec fn overdraws_no_mix(equipment: Equipment, moves: [Transfer]) -> Bool {
  every at, transfer in moves {
    if transfer.from is :reagent(:mix(tube)) {
      level(moves[..at], :mix(tube)) - transfer.volume.units >= equipment.tubes.unusable.units
    }
  }
}

// Each transfer goes into a tube of mix or a well of the plate, and fits there.
pub spec fn spills_nothing(equipment: Equipment, well_count: Int, moves: [Transfer]) -> Bool {
  every at, transfer in moves {
    after = level(moves[..at + 1], transfer.to)
    match transfer.to {
      :mix(_) => after <= equipment.tubes.capacity.units
      :well(well) => well < well_count and after <= equipment.plate.well_capacity.units
    }
  }
}

// Whether a well has any trace of a sample.
pub spec fn has_sample(moves: [Transfer], well: Size, sample: Size) -> Bool {
  held(moves, :well(well), :sample(sample)) != 0
}

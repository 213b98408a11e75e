// Decides how many portions of a mix go in one tube. A tube always holds whole portions, which is
// what keeps every share of it exact.
import ./equipment { Equipment }
import ./experiment { Dose, Recipe }
import ./factoring { Part }
import ./pipettes
import ./volume { Amount }

// The portions that are drawn from one tube.
pub data Load { for_wells: Size = 0, for_mixes: Size = 0 }

// Whether a tube of this many portions still has its unusable remainder after the load is drawn,
// even if the wells take their spare too.
spec fn covers(portions: Int, load: Load, portion: Amount, equipment: Equipment) -> Bool {
  left = (portions - load.for_wells - load.for_mixes) * portion.units
  (left - equipment.tubes.unusable.units) * 100 >= load.for_wells * portion.units * equipment.spare
}

pub fn portions_needed(load: Load, portion: Amount, equipment: Equipment) -> Int {
  claim covers(result, load, portion, equipment)
  claim not covers(result - 1, load, portion, equipment)

  spare = (load.for_wells * portion.units * equipment.spare).ceil_div(100)
  extra = (spare + equipment.tubes.unusable.units).ceil_div(portion.units)
  load.for_wells + load.for_mixes + extra
}

// The most portions that other mixes can draw from a tube of this many.
pub fn usable_portions(portions: Int, portion: Amount, equipment: Equipment) -> Int {
  portions - portions_needed(Load {}, portion, equipment)
}

// Whether a pipette can measure each part, for this many portions.
pub fn can_make(parts: [Part], portions: Int, equipment: Equipment) -> Bool {
  parts.all(part => pipettes.can_measure(equipment.pipettes, part.volume * portions))
}

// Returns the fewest portions in a range for which every part can be measured. That scales a mix up
// until its smallest part is within a pipette's reach.
pub fn smallest_batch(parts: [Part], least: Int, most: Int, equipment: Equipment) -> Int? {
  for portions in least..=most {
    if can_make(parts, portions, equipment) { return portions }
  }

  none
}

pub fn largest_batch(parts: [Part], least: Int, most: Int, equipment: Equipment) -> Int? {
  for portions in reverse least..=most {
    if can_make(parts, portions, equipment) { return portions }
  }

  none
}

// Whether a dose can't be measured alone, nor for any tube of it and other parts of its recipe. The
// tube isn't what's at fault if there are no others, so then this is false.
pub fn is_beyond_any_mix(dose: Dose, recipe: Recipe, equipment: Equipment) -> Bool {
  // A tube holds the most portions if it only has the smallest of the others.
  others = recipe.doses.filter(other => other.ingredient != dose.ingredient)
  smallest = others.map(other => other.volume).min() else return false
  most = equipment.tubes.capacity.units / (dose.volume + smallest).units

  part = Part { component: :ingredient(dose.ingredient), volume: dose.volume }
  smallest_batch([part], 1, max(most, 1), equipment) is none
}

// Chooses the mixes for a plate. Factoring only counts transfers, so this fits its mixes to what
// the pipettes can measure and the tubes can hold.
import ./equipment { Equipment }
import ./experiment { Recipe }
import ./factoring { Factoring, Part }
import ./packing { Draw, Mix }
import ./pipettes
import ./sizing { Load }

// `limits` has the most portions that one tube of each mix may be made with.
pub type Premixes { pub readonly factored: Factoring, limits: Map<Size, Int> }

pub fn choose(recipes: [Recipe], well_counts: [Int], equipment: Equipment) -> Premixes {
  var factored = factoring.factor(recipes, well_counts)
  premix_small_parts(edit factored, equipment)

  limits = tube_limits(edit factored, equipment)
  var premixes = Premixes { factored, limits }
  premixes.remix_unmeasurable(recipes, equipment)
  premixes
}

// A part that's too small for a pipette can only reach its wells in a mix, so a recipe that has one
// is premixed whole.
fn premix_small_parts(edit factored: Factoring, equipment: Equipment) {
  for recipe in 0..factored.recipe_count {
    if not sizing.can_make(factored.mixtures[recipe].parts, 1, equipment) {
      factored.premix_whole(recipe)
    }
  }
}

// Returns the most portions of each mix that one tube may be made with, and dissolves a mix if no
// tube of it could supply a well. Within these limits, planning a mix can't fail.
fn tube_limits(edit factored: Factoring, equipment: Equipment) -> Map<Size, Int> {
  var limits = Map<Size, Int>()
  for mix in factored.mixes() {
    if tube_limit(factored.mixtures[mix].parts, limits, equipment) is some(limit) {
      limits[mix] = limit
    } else {
      factored.dissolve(mix)
    }
  }

  limits
}

// `limits` has to have those of the mixes that go into this one.
fn tube_limit(parts: [Part], limits: Map<Size, Int>, equipment: Equipment) -> Int? {
  portion = factoring.portion(parts)
  var most = equipment.tubes.capacity.units / portion.units

  // What a tube takes of another mix has to come from a single tube of that.
  for part in parts {
    if part.component is :mix(inner) {
      most = min(most, sizing.usable_portions(limits[inner], part.volume, equipment))
    }
  }

  least = sizing.portions_needed(Load { for_wells: 1 }, portion, equipment)
  sizing.largest_batch(parts, least, most, equipment)
}

// A recipe may still have a part that can't be measured, as when no tube of its mix could be made.
// It starts again from its own ingredients, which may do with no mix, or with another.
fn Premixes.remix_unmeasurable(edit self, recipes: [Recipe], equipment: Equipment) {
  for at, recipe in recipes {
    if sizing.can_make(@factored.mixtures[at].parts, 1, equipment) { continue }

    @factored.unmix(at, recipe)
    (parts, limit) = find_premix(@factored.mixtures[at].parts, equipment) else continue
    mix = @factored.premix(at, parts)
    @limits[mix] = limit
  }
}

// Every combination of this many ingredients is tried, so each one more doubles the search.
pub const max_partners = 8

// Looks for one mix that can bring a well all the ingredients that can't be measured alone, and
// returns it with its tube's limit. The less else it has, the more of them a tube holds.
fn find_premix(ingredients: [Part], equipment: Equipment) -> (List<Part>, Int)? {
  needy = ingredients.filter(part => not pipettes.can_measure(equipment.pipettes, part.volume))
  if needy.is_empty() { return none }
  others = ingredients.filter(part => not needy.has(part)).sorted_by(part => part.volume)

  var choices: List<List<Part>> = [needy]
  for partner in others.first_items(max_partners) {
    choices.append(choices.map(parts => parts + [partner]))
  }

  // A mix of everything comes first, since it takes the fewest transfers.
  choices.insert(0, needy + others)
  for parts in choices {
    if not pipettes.can_measure(equipment.pipettes, factoring.portion(parts)) { continue }
    if tube_limit(parts, Map(), equipment) is some(limit) { return (parts, limit) }
  }

  none
}

// What the tubes of a mix are made from. That's only settled once its draws are known, since it
// changes if it would keep a sample from its blank.
pub fn Premixes.mix_for(self, at: Size, draws: [Draw], equipment: Equipment) -> Mix {
  mix = Mix { parts: @factored.mixtures[at].parts, limit: @limits[at] }
  if not packing.keeps_blanks_apart(draws, mix, equipment) { return mix }
  @with_room_for_two(mix.parts, equipment) else mix
}

// The mixes that go into a tube can be all that stops it from serving two wells. This does without
// one after another, starting with the largest, since a tube of that has the fewest portions.
fn Premixes.with_room_for_two(self, take parts: List<Part>, equipment: Equipment) -> Mix? {
  loop {
    largest = try parts.filter(part => part.component is :mix(_)).max_by(part => part.volume)
    :mix(inner) = largest.component else never
    parts = parts.filter(part => part != largest) + @factored.mixtures[inner].parts
    limit = tube_limit(parts, @limits, equipment) else continue
    mix = Mix { parts, limit }
    if mix.can_serve_two(equipment) { return mix }
  }
}

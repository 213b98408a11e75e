// Works backward from the wells to the tubes of mix that supply them, and from those to the mixes
// and ingredients that go into them.
import ./equipment { Equipment }
import ./experiment { Experiment, Recipe, Request }
import ./factoring { Factoring, Part }
import ./layout { Reaction }
import ./packing { Draw, Mix }
import ./pipettes
import ./sizing { Load }
import ./transfers { Fill, Reagent }
import ./volume { Amount }

type Planner {
  equipment: Equipment,
  // The draws on each mix that hasn't been planned yet.
  waiting: Map<Size, List<Draw>> = Map(),
  fills: List<Fill> = [],
  tube_count: Size = 0,
}

// Returns every transfer of a reagent, apart from the blanks' stand-ins, in the order of doing
// them. `wells` is what's left of the plate for these requests.
pub fn fills(
  experiment: Experiment,
  requests: [Request],
  take wells: List<Reaction?>,
) -> List<Fill> {
  // Even a recipe with no wells would sway the factoring, so the plate's own are numbered afresh.
  named = layout.recipes_on(wells, requests)
  var positions = Map<Size, Size>()
  for at, recipe in named { positions[recipe] = at }
  for edit well in wells {
    if edit well is some(reaction) { reaction.recipe = positions[reaction.recipe] }
  }

  plan_fills(named.map(recipe => experiment.recipes[recipe]), wells, experiment.equipment)
}

fn plan_fills(recipes: [Recipe], wells: [Reaction?], equipment: Equipment) -> List<Fill> {
  var factored = factoring.factor(recipes, well_counts(recipes.size, wells))
  for recipe in 0..recipes.size {
    // A part that's too small for a pipette can only reach its wells in a mix.
    if not sizing.can_make(factored.mixtures[recipe].parts, 1, equipment) {
      factored.premix_whole(recipe)
    }
  }

  var limits = tube_limits(edit factored, equipment)
  for at, recipe in recipes {
    if sizing.can_make(factored.mixtures[at].parts, 1, equipment) { continue }

    // Its mixes didn't work out, but its ingredients may do without them, or with another.
    factored.unmix(at, recipe)
    (parts, limit) = find_premix(factored.mixtures[at].parts, equipment) else continue
    mix = factored.premix(at, parts)
    limits[mix] = limit
  }

  var planner = Planner { equipment }
  for well, assigned in wells {
    reaction = assigned else continue
    draw = Draw { to: :well(well), portions: 1, reaction }
    planner.supply(factored.mixtures[reaction.recipe].parts, draw)
  }

  for at in reverse factored.mixes() {
    draws = planner.waiting.swap_remove(at) else continue
    var mix = Mix { parts: factored.mixtures[at].parts, limit: limits[at] }
    if packing.keeps_blanks_apart(draws, mix, equipment)
        and with_room_for_two(mix.parts, factored, limits, equipment) is some(roomier) {
      mix = roomier
    }

    planner.plan_mix(mix, draws)
  }

  in_bench_order(planner.fills, planner.tube_count)
}

fn well_counts(recipe_count: Size, wells: [Reaction?]) -> List<Int> {
  var counts = List.filled(recipe_count, 0)
  for well in wells {
    if well is some(reaction) { counts[reaction.recipe] += 1 }
  }

  counts
}

// Returns the most portions of each mix that one tube may be made with, and dissolves a mix if no
// tube of it could supply a well. Within these limits, planning a mix can't fail.
fn tube_limits(edit factored: Factoring, equipment: Equipment) -> Map<Size, Int> {
  var limits = Map<Size, Int>()
  for mix in factored.mixes() {
    if tube_limit(factored.mixtures[mix].parts, limits, equipment) is some(limit) {
      limits[mix] = limit
    } else {
      factored.dissolve(mix)
    }
  }

  limits
}

// `limits` has to have those of the mixes that go into this one.
fn tube_limit(parts: [Part], limits: Map<Size, Int>, equipment: Equipment) -> Int? {
  portion = factoring.portion(parts)
  var most = equipment.tubes.capacity.units / portion.units

  // What a tube takes of another mix has to come from a single tube of that.
  for part in parts {
    if part.component is :mix(inner) {
      most = min(most, sizing.usable_portions(limits[inner], part.volume, equipment))
    }
  }

  least = sizing.portions_needed(Load { for_wells: 1 }, portion, equipment)
  sizing.largest_batch(parts, least, most, equipment)
}

// The mixes that go into a tube can be all that stops it from serving two wells. This does without
// one after another, starting with the largest, since a tube of that has the fewest portions.
fn with_room_for_two(
  take parts: List<Part>,
  factored: Factoring,
  limits: Map<Size, Int>,
  equipment: Equipment,
) -> Mix? {
  loop {
    largest = try parts.filter(part => part.component is :mix(_)).max_by(part => part.volume)
    :mix(inner) = largest.component else never
    parts = parts.filter(part => part != largest) + factored.mixtures[inner].parts
    limit = tube_limit(parts, limits, equipment) else continue
    mix = Mix { parts, limit }
    if mix.can_serve_two(equipment) { return mix }
  }
}

// Every combination of this many ingredients is tried, so each one more doubles the search.
const max_partners = 8

// Looks for one mix that can bring a well all the ingredients that can't be measured alone, and
// returns it with its tube's limit. The less else it has, the more of them a tube holds.
fn find_premix(ingredients: [Part], equipment: Equipment) -> (List<Part>, Int)? {
  needy = ingredients.filter(part => not pipettes.can_measure(equipment.pipettes, part.volume))
  if needy.is_empty() { return none }
  others = ingredients.filter(part => not needy.has(part)).sorted_by(part => part.volume)

  var choices: List<List<Part>> = [needy]
  for partner in others.first_items(max_partners) {
    choices.append(choices.map(parts => parts + [partner]))
  }

  // A mix of everything comes first, since it takes the fewest transfers.
  choices.insert(0, needy + others)
  for parts in choices {
    if not pipettes.can_measure(equipment.pipettes, factoring.portion(parts)) { continue }
    if tube_limit(parts, Map(), equipment) is some(limit) { return (parts, limit) }
  }

  none
}

// Gives a target its portions of each of these parts.
fn Planner.supply(edit self, parts: [Part], draw: Draw) {
  for part in parts {
    match part.component {
      :mix(mix) => @waiting.get_or_insert(mix, []).push(draw)
      :ingredient(ingredient) => @fill(:ingredient(ingredient), part.volume, draw)
    }
  }
}

fn Planner.fill(edit self, from: Reagent, portion: Amount, draw: Draw) {
  @fills.push(Fill { from, to: draw.to, volume: portion * draw.portions })
}

// All that use this mix have to be planned first.
fn Planner.plan_mix(edit self, mix: Mix, draws: [Draw]) {
  portion = factoring.portion(mix.parts)

  // Tubes are numbered here from the last that's made to the first.
  for batch in reverse packing.pack(draws, mix, @equipment) {
    if not batch.is_made(mix, @equipment) {
      for draw in batch.draws { @supply(mix.parts, draw) }
      continue
    }

    needed = sizing.portions_needed(batch.load, portion, @equipment)
    portions = sizing.smallest_batch(mix.parts, needed, mix.limit, @equipment)
      else panic("a batch needs no more than the limit, which can be made")
    tube = @tube_count
    @tube_count += 1
    @supply(mix.parts, Draw { to: :mix(tube), portions })
    for draw in batch.draws { @fill(:mix(tube), portion, draw) }
  }
}

// Renumbers the tubes in the order that they're made, and puts the wells after them. The largest
// volume goes in first, so that small ones are added to liquid. The wells that share a source are
// filled together, so that they can share a tip.
fn in_bench_order(take planned: List<Fill>, tube_count: Size) -> List<Fill> {
  for edit fill in planned {
    if fill.from is :mix(tube) { fill.from = :mix(tube_count - 1 - tube) }
    if fill.to is :mix(tube) { fill.to = :mix(tube_count - 1 - tube) }
  }

  planned.sort_by(fill => match fill.to {
    :mix(at) | :well(at) => (at, -fill.volume)
  })

  by_source = planned.filter(fill => fill.to is :well(_)).group_by(fill => fill.from)
  planned.filter(fill => fill.to is :mix(_)) + by_source.values().flat_map(group => group)
}

// Works backward from the wells to the tubes of mix that supply them, and from those to the mixes
// and ingredients that go into them.
import ./equipment { Equipment }
import ./experiment { Experiment, Request }
import ./factoring { Part }
import ./layout { Reaction }
import ./packing { Draw, Mix }
import ./premixing { Premixes }
import ./sizing
import ./transfers { Fill, Reagent }
import ./volume { Amount }

type Planner {
  equipment: Equipment,
  // The draws on each mix that hasn't been planned yet.
  waiting: Map<Size, List<Draw>> = Map(),
  fills: List<Fill> = [],
  tube_count: Size = 0,
}

// Returns every transfer of a reagent, apart from the blanks' stand-ins, in the order of doing
// them. `wells` is what's left of the plate for these requests. A tube's number only tells it from
// the others, until transfers.number_tubes_from gives it the one on its label.
pub fn fills(
  experiment: Experiment,
  requests: [Request],
  take wells: List<Reaction?>,
) -> List<Fill> {
  // Even a recipe with no wells would sway the factoring, so the plate's own are numbered afresh.
  named = layout.recipes_on(wells, requests)
  var positions = Map<Size, Size>()
  for at, recipe in named { positions[recipe] = at }
  for edit well in wells {
    if edit well is some(reaction) { reaction.recipe = positions[reaction.recipe] }
  }

  recipes = named.map(recipe => experiment.recipes[recipe])
  premixes = premixing.choose(recipes, well_counts(recipes.size, wells), experiment.equipment)
  var planner = Planner { equipment: experiment.equipment }
  planner.plan_wells(wells, premixes)
  planner.plan_mixes(premixes)
  in_bench_order(planner.fills)
}

fn well_counts(recipe_count: Size, wells: [Reaction?]) -> List<Int> {
  var counts = List.filled(recipe_count, 0)
  for well in wells {
    if well is some(reaction) { counts[reaction.recipe] += 1 }
  }

  counts
}

fn Planner.plan_wells(edit self, wells: [Reaction?], premixes: Premixes) {
  for well, assigned in wells {
    reaction = assigned else continue
    draw = Draw { to: :well(well), portions: 1, reaction }
    @supply(premixes.factored.mixtures[reaction.recipe].parts, draw)
  }
}

// A mix is planned after all those that it goes into, so that every draw on it is known.
fn Planner.plan_mixes(edit self, premixes: Premixes) {
  for at in reverse premixes.factored.mixes() {
    draws = @waiting.swap_remove(at) else continue
    @plan_tubes(premixes.mix_for(at, draws, @equipment), draws)
  }
}

fn Planner.plan_tubes(edit self, mix: Mix, draws: [Draw]) {
  portion = factoring.portion(mix.parts)

  // Like the mixes, its tubes are planned from the last that's made to the first.
  for batch in reverse packing.pack(draws, mix, @equipment) {
    if not batch.is_made(mix, @equipment) {
      for draw in batch.draws { @supply(mix.parts, draw) }
      continue
    }

    needed = sizing.portions_needed(batch.load, portion, @equipment)
    portions = sizing.smallest_batch(mix.parts, needed, mix.limit, @equipment)
      else panic("a batch needs no more than the limit, which can be made")
    tube = @tube_count
    @tube_count += 1
    @supply(mix.parts, Draw { to: :mix(tube), portions })
    for draw in batch.draws { @fill(:mix(tube), portion, draw) }
  }
}

// Gives a target its portions of each of these parts.
fn Planner.supply(edit self, parts: [Part], draw: Draw) {
  for part in parts {
    match part.component {
      :mix(mix) => @waiting.get_or_insert(mix, []).push(draw)
      :ingredient(ingredient) => @fill(:ingredient(ingredient), part.volume, draw)
    }
  }
}

fn Planner.fill(edit self, from: Reagent, portion: Amount, draw: Draw) {
  @fills.push(Fill { from, to: draw.to, volume: portion * draw.portions })
}

// The tubes are made in the reverse of the order that they were planned, and the wells come after
// them. The largest volume goes in first, so that small ones are added to liquid. The wells that
// share a source are filled together, so that they can share a tip.
fn in_bench_order(take planned: List<Fill>) -> List<Fill> {
  planned.sort_by(fill => match fill.to {
    :mix(tube) => (-tube, -fill.volume)
    :well(well) => (well, -fill.volume)
  })

  by_source = planned.filter(fill => fill.to is :well(_)).group_by(fill => fill.from)
  planned.filter(fill => fill.to is :mix(_)) + by_source.values().flat_map(group => group)
}

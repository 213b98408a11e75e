// Takes the withdrawn samples off a plate, once it has been laid out as if there were none.
import ./experiment { Experiment, Request }
import ./layout { Reaction }
import ./spreading
import ./supplies
import ./syntax { Mistake }
import ./transfers { Target, Transfer }

// A withdrawn sample's wells are empty, and every other well is as it was laid out.
pub spec fn moves_no_other_well(
  experiment: Experiment,
  laid_out: [Reaction?],
  wells: [Reaction?],
) -> Bool {
  wells.size == laid_out.size and every at, well in laid_out {
    if well is some(reaction)
        and reaction.subject is :sample(sample)
        and experiment.withdrawn.has(sample) {
      wells[at] is none
    } else {
      wells[at] == well
    }
  }
}

// Whether a well has this recipe, and a sample that's neither a control nor withdrawn.
spec fn still_tests(experiment: Experiment, laid_out: [Reaction?], recipe: Size) -> Bool {
  any well in laid_out {
    well is some(reaction)
      and reaction.recipe == recipe
      and reaction.subject is :sample(sample)
      and not experiment.controls.has(sample)
      and not experiment.withdrawn.has(sample)
  }
}

// No well is emptied of a control whose recipe is still tested on the plate.
pub spec fn keeps_controls(experiment: Experiment, laid_out: [Reaction?]) -> Bool {
  every well in laid_out {
    if well is some(reaction)
        and reaction.subject is :sample(sample)
        and experiment.controls.has(sample)
        and experiment.withdrawn.has(sample) {
      not still_tests(experiment, laid_out, reaction.recipe)
    }
  }
}

pub spec fn names_a_control(experiment: Experiment) -> Bool {
  any sample: Size {
    experiment.withdrawn.has(sample) and experiment.controls.has(sample)
  }
}

// Empties their wells, and leaves every other where it is.
//
// A plate can't be read without the controls of a recipe that it tests. So a control may only be
// withdrawn along with all the samples that its recipes are tested on.
pub fn wells_left(experiment: Experiment, laid_out: [Reaction?]) -> List<Reaction?> {
  claim succeeds == keeps_controls(experiment, laid_out)
  claim if succeeds { moves_no_other_well(experiment, laid_out, result) }

  wells = laid_out.map(well => {
    reaction = try well
    if experiment.is_withdrawn(reaction.subject) { none } else { reaction }
  })

  still_tested = layout.recipes_with(experiment, wells, :test)
  for well in laid_out {
    reaction = well else continue
    if experiment.purpose_of(reaction.subject) == :control
        and experiment.is_withdrawn(reaction.subject)
        and still_tested.has(reaction.recipe) {
      fail control_is_needed(experiment, reaction)
    }
  }

  wells
}

fn control_is_needed(experiment: Experiment, reaction: Reaction) -> Mistake {
  :sample(control) = reaction.subject else panic("a control is a sample")
  Mistake {
    line: experiment.withdrawn[control],
    message: "'{experiment.samples[control].name}' can't be withdrawn, since it's a control for "
      + "recipe '{experiment.recipes[reaction.recipe].name}', which is still tested",
  }
}

// Takes out the transfers into wells that are now empty, and into any tube of mix that nothing then
// draws from.
pub fn moves_left(wells: [Reaction?], moves: [Transfer]) -> List<Transfer> {
  claim supplies.draws_no_more(result, moves)
  claim every transfer in result {
    moves.has(transfer) and if transfer.to is :well(well) { wells.get(well) is some(some(_)) }
  }

  // A tube is filled before it's drawn from, so going backward finds the mixes inside others too.
  var tubes = Set<Size>()
  for transfer in reverse moves {
    if is_left(transfer.to, wells, tubes) and transfer.from is :reagent(:mix(tube)) {
      tubes.add(tube)
    }
  }

  moves.filter(transfer => is_left(transfer.to, wells, tubes))
}

fn is_left(target: Target, wells: [Reaction?], tubes: Set<Size>) -> Bool {
  match target {
    :well(well) => wells[well] is not none
    :mix(tube) => tubes.has(tube)
  }
}

// The plates are filled, or refused for lack of room, as if nothing were withdrawn.
pub proof fn fills_plates_alike(experiment: Experiment, requests: [Request]) {
  spec whole = experiment.before_withdrawals()
  claim (spreading.split(experiment) catch _ { [] }) == (spreading.split(whole) catch _ { [] })
  claim (layout.assign(experiment, requests) catch _ { [] })
    == (layout.assign(whole, requests) catch _ { [] })
}

// Takes the withdrawn samples off a plate, once it has been laid out as if there were none.
import ./experiment { Experiment, Request, Subject }
import ./layout { Reaction }
import ./syntax { Mistake }

fn is_withdrawn(experiment: Experiment, subject: Subject) -> Bool {
  subject is :sample(sample) and experiment.withdrawn.has(sample)
}

// Empties their wells, and leaves every other where it is.
pub fn wells_left(experiment: Experiment, laid_out: [Reaction?]) -> List<Reaction?> {
  laid_out.map(well => {
    reaction = try well
    if is_withdrawn(experiment, reaction.subject) { none } else { reaction }
  })
}

// A plate can't be read without the controls of a recipe that it tests. So a control may only be
// withdrawn along with all the samples that its recipes are tested on.
pub fn check_controls(experiment: Experiment, laid_out: [Reaction?]) {
  var tested = Set<Size>()
  for well in laid_out {
    if well is some(reaction)
        and reaction.subject is :sample(sample)
        and not experiment.controls.has(sample)
        and not experiment.withdrawn.has(sample) {
      tested.add(reaction.recipe)
    }
  }

  for well in laid_out {
    if well is some(reaction)
        and reaction.subject is :sample(sample)
        and experiment.controls.has(sample)
        and experiment.withdrawn.get(sample) is some(line)
        and tested.has(reaction.recipe) {
      fail Mistake {
        line,
        message: "'{experiment.samples[sample].name}' can't be withdrawn, since it's a control for "
          + "recipe '{experiment.recipes[reaction.recipe].name}', which is still tested",
      }
    }
  }
}

// The requests that would ask for just the wells that are left. One that has lost all its samples
// is dropped, or its recipes would still sway the choice of mixes.
pub fn requests_left(experiment: Experiment, take requests: List<Request>) -> List<Request> {
  for edit request in requests {
    request.subjects.retain(subject => not is_withdrawn(experiment, subject))
  }

  requests.retain(request => not request.subjects.is_empty())
  requests
}

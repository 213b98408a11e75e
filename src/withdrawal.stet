// Takes the withdrawn samples off a plate, once it has been laid out as if there were none.
import ./experiment { Experiment, Request, Subject }
import ./layout { Reaction }

fn is_withdrawn(experiment: Experiment, subject: Subject) -> Bool {
  subject is :sample(sample) and experiment.withdrawn.has(sample)
}

// Empties their wells, and leaves every other where it is.
pub fn wells_left(experiment: Experiment, laid_out: [Reaction?]) -> List<Reaction?> {
  laid_out.map(well => {
    reaction = try well
    if is_withdrawn(experiment, reaction.subject) { none } else { reaction }
  })
}

// The requests that would ask for just the wells that are left. One that has lost all its samples
// is dropped, or its recipes would still sway the choice of mixes.
pub fn requests_left(experiment: Experiment, take requests: List<Request>) -> List<Request> {
  for edit request in requests {
    request.subjects.retain(subject => not is_withdrawn(experiment, subject))
  }

  requests.retain(request => not request.subjects.is_empty())
  requests
}

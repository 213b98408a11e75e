// Assigns wells. Controls and then the other samples fill the plate row by row from A1, and blanks
// take its last wells, to keep them as far from splashes as the plate allows.
import ./equipment { Plate }
import ./experiment { Experiment, Purpose, Request, Subject }
import ./syntax { Mistake }

// What one well is for.
pub data Reaction { recipe: Size, subject: Subject }

// The number of wells that a request asks for, of one subject with one recipe.
pub spec fn asked_for(request: Request, reaction: Reaction) -> Int {
  request.recipes.count_of(reaction.recipe) * request.subjects.count_of(reaction.subject)
    * request.repeats
}

pub spec fn asked_by(requests: [Request], reaction: Reaction) -> Int {
  requests.sum(request => asked_for(request, reaction))
}

// Every subject has as many wells with each recipe as were asked for, which may be none.
pub spec fn meets_requests(
  experiment: Experiment,
  requests: [Request],
  wells: [Reaction?],
) -> Bool {
  wells.size == experiment.equipment.plate.rows * experiment.equipment.plate.columns
    and every reaction: Reaction {
      wells.count(well => well == reaction) == asked_by(requests, reaction)
    }
}

// Returns every well of a plate for these requests, row by row. One that stays empty is none.
pub fn assign(experiment: Experiment, requests: [Request]) -> List<Reaction?> {
  claim if succeeds { meets_requests(experiment, requests, result) }

  // It's only refused if the plate is too small.
  claim fails
    == (requests.sum(request => request.subjects.size * request.recipes.size * request.repeats)
      > experiment.equipment.plate.rows * experiment.equipment.plate.columns)

  // They're counted first, since a short file can ask for more than memory holds.
  plate = experiment.equipment.plate
  needed = requests.sum(request => request.subjects.size * request.recipes.size * request.repeats)
  if needed > plate.size() {
    fail Mistake {
      line: none,
      message: "{needed} wells are needed, but the plate has {plate.size()}",
    }
  }

  var reactions = List<Reaction>()
  for request in requests { reactions.append(reactions_of(request)) }

  place(experiment, reactions, plate.size())
}

fn reactions_of(request: Request) -> List<Reaction> {
  claim every reaction: Reaction {
    result.count(other => other == reaction) == asked_for(request, reaction)
  }

  var reactions = List<Reaction>()
  for row, recipe in request.recipes {
    invariant every reaction: Reaction {
      reactions.count(other => other == reaction)
        == request.recipes[..row].count_of(reaction.recipe)
          * request.subjects.count_of(reaction.subject) * request.repeats
    }

    spec before = reactions
    for at, subject in request.subjects {
      invariant every reaction: Reaction {
        reactions.count(other => other == reaction)
          == before.count(other => other == reaction)
            + (if reaction.recipe == recipe {
              request.subjects[..at].count_of(reaction.subject) * request.repeats
            } else {
              0
            })
      }

      reactions.grow_by(request.repeats, Reaction { recipe, subject })
    }
  }

  reactions
}

fn place(experiment: Experiment, reactions: [Reaction], plate_size: Size) -> List<Reaction?> {
  require reactions.size <= plate_size

  // Each reaction gets one well of the plate, and no well gets anything else.
  claim result.size == plate_size
  claim every reaction: Reaction {
    result.count(well => well == reaction) == reactions.count(other => other == reaction)
  }

  var first = List<Reaction?>(), wells = List<Reaction?>(), blanks = List<Reaction?>()
  for reaction in reactions {
    match experiment.purpose_of(reaction.subject) {
      :control => first.push(reaction)
      :test => wells.push(reaction)
      :blank => blanks.push(reaction)
    }
  }

  wells.grow_by(plate_size - reactions.size, none)
  first + wells + blanks
}

// The recipes that these wells have, in the order that the requests first ask for one of those
// wells. That order settles ties between mixes. The wells alone don't give it, since the controls
// and blanks are moved to the ends of the plate.
pub fn recipes_on(wells: [Reaction?], requests: [Request]) -> List<Size> {
  subjects = Set.of(wells.filter_map(well => well?.subject))
  var recipes = Set<Size>()
  for request in requests {
    if request.subjects.any(subject => subjects.has(subject)) { recipes.extend(request.recipes) }
  }

  recipes.keys()
}

// The recipes that have one of these wells for this purpose.
pub fn recipes_with(experiment: Experiment, wells: [Reaction?], purpose: Purpose) -> Set<Size> {
  claim every recipe: Size {
    result.has(recipe) == any well in wells {
      well is some(reaction)
        and reaction.recipe == recipe
        and experiment.purpose_of(reaction.subject) == purpose
    }
  }

  var recipes = Set<Size>()
  for well in wells {
    if well is some(reaction) and experiment.purpose_of(reaction.subject) == purpose {
      recipes.add(reaction.recipe)
    }
  }

  recipes
}

const letters: Str = "ABCDEFGHIJKLMNOPQRSTUVWXYZ"

// The rows after Z are AA to AF, as they're printed on a plate of 1,536 wells.
pub fn row_name(row: Size) -> Text {
  if row < letters.size { letters[row..row + 1] } else { "A{row_name(row - letters.size)}" }
}

pub fn well_name(plate: Plate, well: Size) -> Text {
  "{row_name(well / plate.columns)}{well % plate.columns + 1}"
}

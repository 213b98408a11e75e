// Assigns wells. Samples fill the plate row by row from A1, and blanks take its last wells, to keep
// them as far from splashes as the plate allows.
import ./equipment { Plate }
import ./experiment { Experiment, Subject }
import ./syntax { Mistake }

// What one well is for.
pub data Reaction { recipe: Size, subject: Subject }

// Returns every well of the plate, row by row. One that stays empty is none.
pub fn assign(experiment: Experiment) -> List<Reaction?> {
  // They're counted first, since a short file can ask for more than memory holds.
  plate = experiment.equipment.plate
  needed = experiment.requests.sum(
    request => request.subjects.size * request.recipes.size * request.repeats
  )
  if needed > plate.size() {
    fail Mistake {
      line: none,
      message: "{needed} wells are needed, but the plate has {plate.size()}",
    }
  }

  var reactions = List<Reaction>()
  for request in experiment.requests {
    for recipe in request.recipes {
      for subject in request.subjects {
        reactions.grow_by(request.repeats, Reaction { recipe, subject })
      }
    }
  }

  place(reactions, plate.size())
}

fn place(reactions: [Reaction], plate_size: Size) -> List<Reaction?> {
  require reactions.size <= plate_size

  // Each reaction gets one well of the plate, and no well gets anything else.
  claim result.size == plate_size
  claim every reaction: Reaction {
    result.count(well => well == reaction) == reactions.count(other => other == reaction)
  }

  var wells = List<Reaction?>(), blanks = List<Reaction?>()
  for reaction in reactions {
    match reaction.subject {
      :sample(_) => wells.push(reaction)
      :blank(_) => blanks.push(reaction)
    }
  }

  wells.grow_by(plate_size - reactions.size, none)
  wells + blanks
}

const letters: Str = "ABCDEFGHIJKLMNOPQRSTUVWXYZ"

// The rows after Z are AA to AF, as they're printed on a plate of 1,536 wells.
pub fn row_name(row: Size) -> Text {
  if row < letters.size { letters[row..row + 1] } else { "A{row_name(row - letters.size)}" }
}

pub fn well_name(plate: Plate, well: Size) -> Text {
  "{row_name(well / plate.columns)}{well % plate.columns + 1}"
}

// Spreads a survey over its plates, by working out the requests that each one has to meet.
import ./experiment { Experiment, Request, names_recipe, recipes_in }
import ./layout { Reaction, asked_by }
import ./syntax { Mistake }

// One plate's part of the survey. Its `checks` are the requests for controls and blanks.
pub data Share { tests: List<Request>, checks: List<Request> }

// They're in the order of the file.
pub fn Share.requests(self) -> List<Request> {
  claim every reaction: Reaction {
    asked_by(result, reaction) == asked_by(@tests, reaction) + asked_by(@checks, reaction)
  }

  (@tests + @checks).sorted_by(request => request.line)
}

// The plates together have just the wells that the `test` lines ask for.
pub spec fn covers_tests(experiment: Experiment, shares: [Share]) -> Bool {
  tests = experiment.requests.filter(request => request.purpose == :test)
  every reaction: Reaction {
    shares.sum(share => asked_by(share.tests, reaction)) == asked_by(tests, reaction)
  }
}

// A plate has all the controls and blanks of the recipes that it tests, and the first has those of
// the recipes that are never tested. It has no others.
pub spec fn repeats_checks(experiment: Experiment, shares: [Share]) -> Bool {
  tests = experiment.requests.filter(request => request.purpose == :test)
  checks = experiment.requests.filter(request => request.purpose != :test)
  every at, share in shares {
    every reaction: Reaction {
      belongs = names_recipe(share.tests, reaction.recipe)
        or (at == 0 and not names_recipe(tests, reaction.recipe))
      asked_by(share.checks, reaction) == if belongs { asked_by(checks, reaction) } else { 0 }
    }
  }
}

pub fn split(experiment: Experiment) -> List<Share> {
  claim if succeeds { covers_tests(experiment, result) }
  claim if succeeds { repeats_checks(experiment, result) }
  claim if experiment.equipment.plates_allowed is none { succeeds and result.size == 1 }

  tests = experiment.requests.filter(request => request.purpose == :test)
  checks = experiment.requests.filter(request => request.purpose != :test)

  // Without a `plates` line, it all goes on one plate, whose layout refuses it if it's too much.
  groups: List<List<Request>> = if experiment.equipment.plates_allowed is some(allowed) {
    // The plates are counted first, since a short file can ask for more sets than memory holds.
    breaks = find_breaks(experiment, tests, checks, allowed)
    cut(sets_of(tests), breaks)
  } else {
    [tests]
  }

  on_test_lines = recipes_in(tests)
  List.filled_by(groups.size, at => Share {
    tests: groups[at],
    checks: checks_for(groups[at], checks, on_test_lines, is_first: at == 0),
  })
}

// Returns the number of sets that come before each plate but the first.
fn find_breaks(
  experiment: Experiment,
  tests: [Request],
  checks: [Request],
  allowed: Int,
) -> List<Size> {
  size = experiment.equipment.plate.size()
  check_wells = wells_by_recipe(checks, experiment.recipes.size)
  on_test_lines = recipes_in(tests)
  var untested_blanks = 0
  for recipe, wells in check_wells {
    if not on_test_lines.has(recipe) { untested_blanks += wells }
  }

  var breaks = List<Size>(), placed = 0, plate = 1, room = size - untested_blanks

  // The last plate that got each recipe's controls and blanks.
  var checked_on = List<Int?>()
  checked_on.grow_by(check_wells.size, none)
  for request in tests {
    for recipe in request.recipes {
      with_checks = request.repeats + check_wells[recipe]
      if with_checks > size {
        name = experiment.recipes[recipe].name
        fail Mistake {
          line: request.line,
          message: "recipe '{name}' needs {with_checks} wells on one plate, but the plate has {size}",
        }
      }

      for _ in request.subjects {
        room -= if checked_on[recipe] == plate { request.repeats } else { with_checks }
        if room < 0 {
          (plate, room) = (plate + 1, size - with_checks)
          if plate <= allowed { breaks.push(placed) }
        }

        checked_on[recipe] = plate
        placed += 1
      }
    }
  }

  if untested_blanks > size {
    fail Mistake {
      line: none,
      message: "blanks of untested recipes go on plate 1, where {untested_blanks} wells are needed, "
        + "but the plate has {size}",
    }
  }

  if plate > allowed {
    fail Mistake { line: none, message: "{plate} plates are needed, but the file allows {allowed}" }
  }

  breaks
}

fn wells_by_recipe(requests: [Request], recipe_count: Size) -> List<Int> {
  var wells = List.filled(recipe_count, 0)
  for request in requests {
    for recipe in request.recipes { wells[recipe] += request.subjects.size * request.repeats }
  }

  wells
}

// Returns a request for each set, which is one sample's repeats with one recipe.
fn sets_of(tests: [Request]) -> List<Request> {
  claim every reaction: Reaction { asked_by(result, reaction) == asked_by(tests, reaction) }

  var sets = List<Request>()
  for done, request in tests {
    invariant every reaction: Reaction {
      asked_by(sets, reaction) == asked_by(tests[..done], reaction)
    }

    for row, recipe in request.recipes {
      invariant every reaction: Reaction {
        asked_by(sets, reaction)
          == asked_by(tests[..done], reaction)
            + request.recipes[..row].count_of(reaction.recipe)
              * request.subjects.count_of(reaction.subject) * request.repeats
      }

      spec before = sets
      for at, subject in request.subjects {
        invariant every reaction: Reaction {
          added = request.subjects[..at].count_of(reaction.subject) * request.repeats
          asked_by(sets, reaction)
            == asked_by(before, reaction) + (if reaction.recipe == recipe { added } else { 0 })
        }

        sets.push(Request { ..request, subjects: [subject], recipes: [recipe] })
      }
    }
  }

  sets
}

fn cut(sets: [Request], breaks: [Size]) -> List<List<Request>> {
  claim every reaction: Reaction {
    result.sum(group => asked_by(group, reaction)) == asked_by(sets, reaction)
  }

  var groups = List<List<Request>>(), first = 0
  for end in breaks {
    groups.push(sets[first..end])
    first = end
  }

  groups.push(sets[first..])
  groups
}

// The controls and blanks of the recipes that these sets test. The first plate also gets those of
// the recipes that aren't on any `test` line.
fn checks_for(
  sets: [Request],
  checks: [Request],
  on_test_lines: Set<Size>,
  is_first: Bool,
) -> List<Request> {
  claim every reaction: Reaction {
    belongs =
      names_recipe(sets, reaction.recipe) or (is_first and not on_test_lines.has(reaction.recipe))
    asked_by(result, reaction) == if belongs { asked_by(checks, reaction) } else { 0 }
  }

  here = recipes_in(sets)
  var kept = List<Request>()
  for at, request in checks {
    invariant every reaction: Reaction {
      belongs = here.has(reaction.recipe) or (is_first and not on_test_lines.has(reaction.recipe))
      asked_by(kept, reaction) == if belongs { asked_by(checks[..at], reaction) } else { 0 }
    }

    recipes = request.recipes.filter(
      recipe => here.has(recipe) or (is_first and not on_test_lines.has(recipe))
    )
    if not recipes.is_empty() { kept.push(Request { ..request, recipes }) }
  }

  kept
}

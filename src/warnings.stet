// Points out what's allowed in a recipe file, but is more likely to have been forgotten, and the
// tubes of mix that no blank vouches for.
import ./experiment { Experiment }
import ./layout { Reaction }
import ./plan { Plan }
import ./vouching { TubeUse }

pub fn find(experiment: Experiment, compiled: Plan) -> List<Text> {
  reactions = compiled.plates.flat_map(plate => plate.wells.filter_map(well => well))
  var warnings = about_samples(experiment, Set.of(reactions))

  var tested = Set<Size>(), with_blanks = Set<Size>()
  for reaction in reactions {
    match reaction.subject {
      :sample(_) => tested.add(reaction.recipe)
      :blank(_) => with_blanks.add(reaction.recipe)
    }
  }

  unvouched =
    compiled.plates.flat_map(plate => plate.unvouched.keys()).group_by(used => used.recipe)
  for heading in experiment.headings {
    if heading.recipe is some(recipe) and tested.has(recipe) {
      warnings.append(
        about_blanks(heading.name, with_blanks.has(recipe), unvouched.get(recipe) else [])
      )
    } else if not heading.is_base {
      warnings.push("recipe '{heading.name}' isn't tested")
    }
  }

  warnings
}

fn about_samples(experiment: Experiment, reactions: Set<Reaction>) -> List<Text> {
  subjects = Set.of(reactions.map(reaction => reaction.subject))
  for_all = experiment.headings.filter(heading => heading.is_for_all)
  var warnings = List<Text>()
  for at, sample in experiment.samples {
    if not subjects.has(:sample(at)) {
      warnings.push("sample '{sample.name}' isn't tested")
    } else if not experiment.controls.has(at) {
      // It isn't withdrawn or a control, so it only misses a `test all` line by being below it.
      for heading in for_all {
        recipe = heading.recipe else panic("a `test` line names it")
        if reactions.has(Reaction { recipe, subject: :sample(at) }) { continue }
        warnings.push(
          "sample '{sample.name}' is declared below 'test all', "
            + "and isn't tested with '{heading.name}'"
        )
      }
    }
  }

  warnings
}

fn about_blanks(name: Str, has_blank: Bool, unvouched: [TubeUse]) -> List<Text> {
  if not has_blank { return ["recipe '{name}' has no blank"] }

  tubes = unvouched.map(used => used.tube)
  tubes.sorted().map(tube => "recipe '{name}' has no blank from {plan.mix_name(tube)}")
}

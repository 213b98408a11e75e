// Points out what's allowed in a recipe file, but is more likely to have been forgotten, and the
// tubes of mix that no blank vouches for.
import ./experiment { Experiment }
import ./labels
import ./layout { Reaction }
import ./plan { Plan }

pub fn find(experiment: Experiment, compiled: Plan) -> List<Text> {
  reactions = compiled.plates.flat_map(plate => plate.wells.filter_map(well => well))
  var warnings = about_samples(experiment, Set.of(reactions))

  var tested = Set<Size>()
  for reaction in reactions {
    if reaction.subject is :sample(_) { tested.add(reaction.recipe) }
  }

  unvouched = compiled.tubes_without_a_blank()
  for heading in experiment.headings {
    if heading.recipe is some(recipe) and tested.has(recipe) {
      warnings.append(about_blanks(heading.name, unvouched.get(recipe)))
    } else if not heading.is_base {
      warnings.push("recipe '{heading.name}' isn't tested")
    }
  }

  warnings
}

fn about_samples(experiment: Experiment, reactions: Set<Reaction>) -> List<Text> {
  subjects = Set.of(reactions.map(reaction => reaction.subject))
  for_all = experiment.headings.filter(heading => heading.is_for_all)
  var warnings = List<Text>()
  for at, sample in experiment.samples {
    if not subjects.has(:sample(at)) {
      warnings.push("sample '{sample.name}' isn't tested")
    } else if not experiment.controls.has(at) {
      // It isn't withdrawn or a control, so it only misses a `test all` line by being below it.
      for heading in for_all {
        recipe = heading.recipe else panic("a `test` line names it")
        if reactions.has(Reaction { recipe, subject: :sample(at) }) { continue }
        warnings.push(
          "sample '{sample.name}' is declared below 'test all', "
            + "and isn't tested with '{heading.name}'"
        )
      }
    }
  }

  warnings
}

fn about_blanks(name: Str, unvouched: [Size]?) -> List<Text> {
  tubes = unvouched else return ["recipe '{name}' has no blank"]
  tubes.sorted().map(tube => "recipe '{name}' has no blank from {labels.mix_name(tube)}")
}

// Points out what's allowed in a recipe file, but is more likely to have been forgotten, and the
// tubes of mix that no blank vouches for.
import ./experiment { Experiment, recipes_in }
import ./labels
import ./layout { Reaction }
import ./plan { Plan }

pub fn find(experiment: Experiment, plan: Plan) -> List<Text> {
  about_samples(experiment, plan) + about_recipes(experiment, plan)
}

fn about_samples(experiment: Experiment, plan: Plan) -> List<Text> {
  reactions = Set.of(plan.plates.flat_map(plate => plate.wells.filter_map(well => well)))
  subjects = Set.of(reactions.map(reaction => reaction.subject))
  named_with_all = recipes_in(experiment.requests.filter(request => request.says_all))
  for_all = experiment.headings.filter(
    heading => heading.recipe is some(recipe) and named_with_all.has(recipe)
  )

  var warnings = List<Text>()
  for at, sample in experiment.samples {
    if not subjects.has(:sample(at)) {
      warnings.push("sample '{sample.name}' isn't tested")
    } else if experiment.purpose_of(:sample(at)) == :test {
      // It isn't withdrawn or a control, so it only misses a `test all` line by being below it.
      for heading in for_all {
        recipe = heading.recipe else panic("a `test` line names it")
        if reactions.has(Reaction { recipe, subject: :sample(at) }) { continue }
        warnings.push(
          "sample '{sample.name}' is declared below 'test all', "
            + "and isn't tested with '{heading.name}'"
        )
      }
    }
  }

  warnings
}

fn about_recipes(experiment: Experiment, plan: Plan) -> List<Text> {
  with_samples = plan.recipes_with(experiment, :test).union(plan.recipes_with(experiment, :control))
  with_blanks = plan.recipes_with(experiment, :blank)
  unvouched = plan.unvouched().keys().group_by(used => used.recipe)
  var warnings = List<Text>()
  for heading in experiment.headings {
    if heading.recipe is some(recipe) and with_samples.has(recipe) {
      if not with_blanks.has(recipe) {
        warnings.push("recipe '{heading.name}' has no blank")
      } else if unvouched.get(recipe) is some(tubes) {
        for used in tubes.sorted_by(each => each.tube) {
          warnings.push("recipe '{heading.name}' has no blank from {labels.mix_name(used.tube)}")
        }
      }
    } else if not heading.is_base {
      warnings.push("recipe '{heading.name}' isn't tested")
    }
  }

  warnings
}

// Points out what's allowed in a recipe file, but is more likely to have been forgotten, and the
// tubes of mix that no blank vouches for.
import ./experiment { Experiment }
import ./plan { Plan }

pub fn find(experiment: Experiment, compiled: Plan) -> List<Text> {
  reactions = compiled.wells.filter_map(well => well)
  var warnings = List<Text>()
  for at, sample in experiment.samples {
    if not reactions.any(reaction => reaction.subject == :sample(at)) {
      warnings.push("sample '{sample.name}' isn't tested")
    }
  }

  for at, recipe in experiment.recipes {
    if not reactions.any(reaction => reaction.recipe == at and reaction.subject is :blank(_)) {
      warnings.push("recipe '{recipe.name}' has no blank")
      continue
    }

    tubes = compiled.unvouched.filter(used => used.recipe == at).map(used => used.tube)
    for tube in tubes.sorted() {
      warnings.push("recipe '{recipe.name}' has no blank from {plan.mix_name(tube)}")
    }
  }

  warnings
}

// Points out what's allowed in a recipe file, but is more likely to have been forgotten.
import ./experiment { Experiment }
import ./layout { Reaction }

pub fn find(experiment: Experiment, wells: [Reaction?]) -> List<Text> {
  reactions = wells.filter_map(well => well)
  var warnings = List<Text>()
  for at, sample in experiment.samples {
    if not reactions.any(reaction => reaction.subject == :sample(at)) {
      warnings.push("sample '{sample.name}' isn't tested")
    }
  }

  for at, recipe in experiment.recipes {
    if not reactions.any(reaction => reaction.recipe == at and reaction.subject is :blank(_)) {
      warnings.push("recipe '{recipe.name}' has no blank")
    }
  }

  warnings
}

// Points out what's allowed in a recipe file, but is more likely to have been forgotten, and the
// tubes of mix that no blank vouches for.
import ./experiment { Experiment }
import ./plan { Plan }

pub fn find(experiment: Experiment, compiled: Plan) -> List<Text> {
  reactions = compiled.wells.filter_map(well => well)
  var warnings = List<Text>()
  for at, sample in experiment.samples {
    if not reactions.any(reaction => reaction.subject == :sample(at)) {
      warnings.push("sample '{sample.name}' isn't tested")
    }
  }

  tested = Set.of(
    reactions.filter(reaction => reaction.subject is :sample(_)).map(reaction => reaction.recipe)
  )
  for heading in experiment.headings {
    if heading.recipe is some(recipe) and tested.has(recipe) {
      warnings.append(about_blanks(heading.name, recipe, compiled))
    } else if not heading.is_base {
      warnings.push("recipe '{heading.name}' isn't tested")
    }
  }

  warnings
}

fn about_blanks(name: Str, recipe: Size, compiled: Plan) -> List<Text> {
  has_blank = compiled.wells.any(
    well => well is some(reaction) and reaction.recipe == recipe and reaction.subject is :blank(_)
  )
  if not has_blank { return ["recipe '{name}' has no blank"] }

  tubes = compiled.unvouched.filter(used => used.recipe == recipe).map(used => used.tube)
  tubes.sorted().map(tube => "recipe '{name}' has no blank from {plan.mix_name(tube)}")
}

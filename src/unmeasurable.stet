// Words the refusal for a transfer that no pipette can measure.
import ./experiment { Experiment }
import ./labels
import ./layout { Reaction }
import ./sizing
import ./syntax { Mistake }
import ./transfers { Transfer }
import ./volume

pub fn refusal(experiment: Experiment, wells: [Reaction?], transfer: Transfer) -> Mistake {
  :well(well) = transfer.to else panic("a mix is sized so that its parts can be measured")
  reaction = wells[well] else panic("only an assigned well receives anything")
  recipe = experiment.recipes[reaction.recipe]

  // What fills the sample's place is never premixed.
  var from = transfer.from, amount = transfer.volume, excuse = ""
  if amount != recipe.sample_volume {
    excuse = ", and no way was found to premix it"

    // The first transfer to fail may be one that a mix could have made, but for another.
    if recipe.doses.first_where(
      dose => sizing.is_beyond_any_mix(dose, recipe, experiment.equipment)
    ) is some(dose) {
      (from, amount) = (:reagent(:ingredient(dose.ingredient)), dose.volume)
      excuse = ", even in a mix that fills a tube"
    }
  }

  what = "{volume.show(amount)} of {labels.source_name(experiment, from)}"
  Mistake {
    line: recipe.line,
    message: "no pipette can measure {what} for recipe '{recipe.name}'{excuse}",
  }
}

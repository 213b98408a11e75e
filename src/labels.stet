// What a plan, a warning or a refusal calls each tube and well.
import ./experiment { Experiment }
import ./layout
import ./transfers { Source, Target }

pub fn source_name(experiment: Experiment, source: Source) -> Text {
  match source {
    :reagent(:ingredient(ingredient)) => experiment.ingredients[ingredient].name
    :reagent(:mix(tube)) => mix_name(tube)
    :sample(sample) => experiment.samples[sample].name
  }
}

pub fn target_name(experiment: Experiment, target: Target) -> Text {
  match target {
    :mix(tube) => mix_name(tube)
    :well(well) => layout.well_name(experiment.equipment.plate, well)
  }
}

// The space keeps it apart from every name that a file can declare.
pub fn mix_name(tube: Size) -> Text { "mix {tube + 1}" }

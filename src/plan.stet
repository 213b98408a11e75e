// Compiles an experiment into the steps that fill its plate.
import ./audit
import ./batches
import ./experiment { Experiment }
import ./layout { Reaction }
import ./liquids
import ./pipettes
import ./sizing
import ./supplies { Supply }
import ./syntax { Mistake }
import ./tips { Step }
import ./transfers { Source, Transfer }
import ./volume
import ./vouching { TubeUse }

pub data Plan {
  wells: List<Reaction?>,
  supplies: List<Supply>,
  steps: List<Step>,
  // One for each pipette.
  tip_counts: List<Int>,
  unvouched: Set<TubeUse>,
}

spec fn Plan.moves(self) -> [Transfer] { @steps.map(step => step.transfer) }

pub fn compile(experiment: Experiment) -> Plan {
  // Each request gets its wells, and no other well is used.
  claim if succeeds {
    layout.meets_requests(experiment, experiment.requests, result.wells)
  }

  // Each well ends with exactly its recipe, and no share of a mix is rounded on the way. This and
  // the next two claims hold because of the audit, which stops a plan that would break them.
  claim if succeeds {
    liquids.fills_wells(experiment, result.wells, result.moves())
      and liquids.shares_are_exact(result.moves())
  }

  // No mix is drawn below its unusable remainder, and no well or tube of mix overflows.
  claim if succeeds {
    liquids.overdraws_no_mix(experiment.equipment, result.moves())
      and liquids.spills_nothing(experiment.equipment, result.wells.size, result.moves())
  }

  // A well tests its own sample and no other, and a blank has no trace of any.
  claim if succeeds {
    every well, assigned in result.wells {
      every sample: Size {
        if assigned is some(reaction) {
          liquids.has_sample(result.moves(), well, sample) == (reaction.subject == :sample(sample))
        }
      }
    }
  }

  // No ingredient or sample is drawn below its unusable remainder.
  claim if succeeds { supplies.overdraws_nothing(experiment, result.moves()) }

  // Nor is one that starts with the amount that the plan says it needs, and no less would do.
  claim if succeeds {
    supplies.covers_every_draw(result.supplies, experiment, result.moves())
      and supplies.lists_nothing_else(result.supplies, experiment, result.moves())
  }

  // A sample only goes in its own wells, so never in a blank.
  claim if succeeds {
    every step in result.steps { transfers.keeps_samples_apart(step.transfer, result.wells) }
  }

  // A tip that has touched a sample, or anything else but its own reagent, enters nothing else.
  claim if succeeds { tips.discards_sample_tips(result.steps) }
  claim if succeeds {
    tips.discards_soiled_tips(result.steps) and tips.keeps_tips_to_one_source(result.steps)
  }

  // Each pipette's tip count is the number of tips that its steps use.
  claim if succeeds {
    result.tip_counts.size == experiment.equipment.pipettes.size
      and tips.counts_every_tip(result.tip_counts, result.steps)
  }

  // Each step's strokes add up to its volume, and are within their pipette's limits.
  claim if succeeds {
    every step in result.steps {
      pipettes.delivers(step.strokes, experiment.equipment.pipettes, step.transfer.volume)
    }
  }

  // A tube of mix is listed if it's pipetted into a sample's well and reaches no blank of that
  // recipe, and only then.
  claim if succeeds {
    every used: TubeUse {
      result.unvouched.has(used)
        == (vouching.fills_a_sample(result.wells, result.moves(), used)
          and not vouching.reaches_a_blank(result.wells, result.moves(), used))
    }
  }

  wells = layout.assign(experiment, experiment.requests)
  moves = transfers.list(experiment, wells, batches.fills(experiment, experiment.requests, wells))
  if not audit.passes(experiment, wells, moves) { panic("the plan failed its own audit") }

  steps = tips.assign(moves, experiment.equipment.pipettes) catch e {
    fail unmeasurable(experiment, wells, e.transfer)
  }

  tip_counts = tips.count(steps, experiment.equipment.pipettes.size)
  unvouched = vouching.unvouched(wells, moves)
  Plan { wells, supplies: supplies.list(experiment, moves), steps, tip_counts, unvouched }
}

fn unmeasurable(experiment: Experiment, wells: [Reaction?], transfer: Transfer) -> Mistake {
  :well(well) = transfer.to else panic("a mix is sized so that its parts can be measured")
  reaction = wells[well] else panic("only an assigned well receives anything")
  recipe = experiment.recipes[reaction.recipe]

  // What fills the sample's place is never premixed.
  var from = transfer.from, amount = transfer.volume, excuse = ""
  if amount != recipe.sample_volume {
    excuse = ", and no way was found to premix it"

    // The first transfer to fail may be one that a mix could have made, but for another.
    if recipe.doses.first_where(
      dose => sizing.is_beyond_any_mix(dose, recipe, experiment.equipment)
    ) is some(dose) {
      (from, amount) = (:reagent(:ingredient(dose.ingredient)), dose.volume)
      excuse = ", even in a mix that fills a tube"
    }
  }

  what = "{volume.show(amount)} of {source_name(experiment, from)}"
  Mistake {
    line: recipe.line,
    message: "no pipette can measure {what} for recipe '{recipe.name}'{excuse}",
  }
}

pub fn source_name(experiment: Experiment, source: Source) -> Text {
  match source {
    :reagent(:ingredient(ingredient)) => experiment.ingredients[ingredient].name
    :reagent(:mix(tube)) => mix_name(tube)
    :sample(sample) => experiment.samples[sample].name
  }
}

// The space keeps it apart from every name that a file can declare.
pub fn mix_name(tube: Size) -> Text { "mix {tube + 1}" }

// Prints a plan, for a technician to follow at the bench.
import unicode
import ./experiment { Experiment }
import ./labels
import ./pipettes { Strokes }
import ./plan { Plan, PlatePlan }
import ./plate_map
import ./supplies { Supply }
import ./tips { Step }
import ./transfers { Transfer }
import ./volume { Volume }

pub fn text(experiment: Experiment, plan: Plan) -> Text {
  supplies = "SUPPLIES (µL)\n{supply_list(plan.supplies)}"
  if plan.plates is [only] {
    var sections = plate_sections(experiment, only)
    sections.insert(1, supplies)
    return sections.join("\n")
  }

  var sections: List<Text> = [
    "ALL PLATES\n",
    supplies,
    "TIPS\n{tip_count(experiment, plan.tip_counts)}",
  ]
  for at, plate in plan.plates {
    sections.push("PLATE {at + 1} OF {plan.plates.size}\n")
    sections.append(plate_sections(experiment, plate))
  }

  sections.join("\n")
}

fn plate_sections(experiment: Experiment, plate: PlatePlan) -> List<Text> {
  [
    "PLATE MAP\n{plate_map.draw(experiment, plate.wells)}",
    "TRANSFERS\n{transfer_list(experiment, plate.steps)}",
    "TIPS\n{tip_count(experiment, plate.tip_counts)}",
  ]
}

fn supply_list(supplies: [Supply]) -> Text {
  var rows: List<List<Text>> = [["Tube", "Drawn", "Unusable", "Needed", "Have"]]
  for supply in supplies {
    rows.push([
      supply.stock.name,
      volume.digits(supply.drawn),
      volume.digits(supply.stock.unusable),
      volume.digits(supply.needed),
      if supply.stock.has is some(has) { volume.digits(has) } else { "-" },
    ])
  }

  unicode.format_table(rows, [:left, :right, :right, :right, :right])
}

// The steps of a stage are printed together, below its instruction.
type Stage = mix(Size) | reagents | samples | controls

fn stage_of(experiment: Experiment, transfer: Transfer) -> Stage {
  match transfer.to {
    :mix(tube) => :mix(tube)
    :well(_) => match transfer.from {
      :reagent(_) => :reagents
      :sample(sample) if experiment.purpose_of(:sample(sample)) == :control => :controls
      :sample(_) => :samples
    }
  }
}

const clear_the_bench: Str = "Cover any blanks and put the reagents away."

fn instruction(stage: Stage, previous: Stage?, steps: [Step]) -> Text {
  match stage {
    :mix(tube) => {
      made =
        steps.sum(step => if step.transfer.to == :mix(tube) { step.transfer.volume } else { 0 })
      "Make {volume.show(made)} of {labels.mix_name(tube)} in an empty tube, and vortex it at the end."
    }
    :reagents => "Put the reagents in the wells."
    :samples => "{clear_the_bench} Then add the samples."
    :controls if previous == :samples => "Cover the samples' wells. Then add the controls."
    :controls => "{clear_the_bench} Then add the controls."
  }
}

fn transfer_list(experiment: Experiment, steps: [Step]) -> Text {
  var rows: List<List<Text>> = [["Step", "From", "To", "µL", "Pipette", "Tip", "Strokes"]]
  for at, step in steps {
    rows.push([
      "{at + 1}",
      labels.source_name(experiment, step.transfer.from),
      labels.target_name(experiment, step.transfer.to),
      volume.digits(step.transfer.volume),
      experiment.equipment.pipettes[step.strokes.pipette].name,
      tips_text(step, is_kept: at > 0 and steps[at - 1].last_tip == step.first_tip),
      strokes_text(step.strokes),
    ])
  }

  // All the stages are formatted as one table, so that their columns line up.
  formatted = unicode.format_table(rows, [:right, :left, :left, :right])
  lines = formatted.lines()
  var list = "{lines[0]}\n", previous: Stage? = none
  for at, step in steps {
    stage = stage_of(experiment, step.transfer)
    if stage != previous {
      list.add("\n{instruction(stage, previous, steps)}\n")
      previous = stage
    }

    list.add("{lines[at + 1]}\n")
  }

  list
}

// Says whether a step starts with a new tip, and whether it takes another for each later stroke.
fn tips_text(step: Step, is_kept: Bool) -> Text {
  first = if is_kept { "same" } else { "new" }
  if step.first_tip == step.last_tip { first } else { "{first}, then new each stroke" }
}

// Is empty for a single stroke, since that's the step's own volume.
fn strokes_text(strokes: Strokes) -> Text {
  if strokes.count == 1 { return "" }
  usual = "{strokes.count - strokes.larger} x {volume.digits(strokes.each)}"
  if strokes.larger == 0 { return usual }
  "{strokes.larger} x {volume.digits(strokes.each + Volume.units(1))} + {usual}"
}

fn tip_count(experiment: Experiment, counts: [Int]) -> Text {
  var rows = List<List<Text>>()
  for at, pipette in experiment.equipment.pipettes { rows.push([pipette.name, "{counts[at]}"]) }
  rows.push(["In all", "{counts.sum()}"])
  unicode.format_table(rows, [:left, :right])
}

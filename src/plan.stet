// Compiles an experiment into the steps that fill its plates. This file chooses which plan it gets,
// plan/building.stet builds it, and plan/rules.stet says what's proved of it.
part plan/building, plan/rules

import ./audit
import ./batches
import ./experiment { Experiment, Purpose }
import ./layout { Reaction }
import ./liquids
import ./pipettes
import ./spreading { Share }
import ./supplies { Supply }
import ./tips { Step }
import ./transfers { Transfer }
import ./unmeasurable
import ./vouching { TubeUse }
import ./withdrawal

// All that's done for one plate. It has a tip count for each pipette.
pub data PlatePlan {
  share: ProofOnly<Share>,
  // The wells before any sample is withdrawn.
  laid_out: ProofOnly<List<Reaction?>>,
  wells: List<Reaction?>,
  steps: List<Step>,
  tip_counts: List<Int>,
  // The tubes of mix that fill a recipe's sample wells, and reach none of its blanks.
  unvouched: Set<TubeUse>,
}

// The supplies and the tip counts are for all the plates together.
pub data Plan { plates: List<PlatePlan>, supplies: List<Supply>, tip_counts: List<Int> }

// The mixes are chosen afresh after a withdrawal, unless that's worse than keeping the plan that
// the file had before it.
pub fn compile(experiment: Experiment) -> Plan {
  claim if succeeds {
    result.is_sound(experiment) and result.is_laid_out_for(experiment)
  }

  // withdrawing_costs_nothing rests on these two.
  spec whole = experiment.before_withdrawals()
  claim if succeeds and experiment.withdrawn.is_empty() {
    afresh(experiment) succeeds and identical(result, afresh(experiment))
  }

  claim if not experiment.withdrawn.is_empty() and afresh(whole) succeeds {
    if succeeds {
      result.draws_no_more_than(afresh(whole))
    } else {
      withdrawal.names_a_control(experiment)
    }
  }

  if experiment.withdrawn.is_empty() { return afresh(experiment) }

  earlier = afresh(experiment.before_withdrawals()) catch _ { return afresh(experiment) }

  // The plates have room, so this can only fail for its mixes, or for a control that `kept` refuses
  // too.
  fresh = afresh(experiment) catch _ { return kept(experiment, earlier) }
  if fresh.is_worse_than(earlier, experiment) { kept(experiment, earlier) } else { fresh }
}

fn Plan.is_worse_than(self, earlier: Plan, experiment: Experiment) -> Bool {
  supplies.draws_more(all_moves(@plates), all_moves(earlier.plates))
    or @has_more_unvouched_than(earlier, experiment)
}

// Whether some recipe gets more "no blank from mix" warnings. One with no blank at all gets none of
// those, however many tubes it has.
fn Plan.has_more_unvouched_than(self, earlier: Plan, experiment: Experiment) -> Bool {
  var gained = Map<Size, Int>()
  for used in @unvouched() { gained.get_or_insert(used.recipe, 0) += 1 }
  for used in earlier.unvouched() { gained.get_or_insert(used.recipe, 0) -= 1 }

  with_blanks = @recipes_with(experiment, :blank)
  gained.any((recipe, tubes) => tubes > 0 and with_blanks.has(recipe))
}

pub fn Plan.unvouched(self) -> Set<TubeUse> {
  var found = Set<TubeUse>()
  for plate in @plates { found.add_all(plate.unvouched) }
  found
}

// The recipes that have a well for this purpose, on any plate.
pub fn Plan.recipes_with(self, experiment: Experiment, purpose: Purpose) -> Set<Size> {
  var found = Set<Size>()
  for plate in @plates {
    found.add_all(layout.recipes_with(experiment, plate.wells, purpose))
  }

  found
}

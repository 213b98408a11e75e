// Compiles an experiment into the steps that fill its plates. This file chooses which plan it gets,
// plan/building.stet builds it, and plan/rules.stet says what's proved of it.
part plan/building, plan/rules

import ./audit
import ./batches
import ./experiment { Experiment }
import ./layout { Reaction }
import ./liquids
import ./pipettes
import ./spreading { Share }
import ./supplies { Supply }
import ./tips { Step }
import ./transfers { Transfer }
import ./unmeasurable
import ./vouching { TubeUse }
import ./withdrawal

// All that's done for one plate. It has a tip count for each pipette.
pub data PlatePlan {
  share: ProofOnly<Share>,
  // The wells before any sample is withdrawn.
  laid_out: ProofOnly<List<Reaction?>>,
  wells: List<Reaction?>,
  steps: List<Step>,
  tip_counts: List<Int>,
  unvouched: Set<TubeUse>,
}

// The supplies and the tip counts are for all the plates together.
pub data Plan { plates: List<PlatePlan>, supplies: List<Supply>, tip_counts: List<Int> }

// The mixes are chosen afresh after a withdrawal, unless that's worse than keeping the plan that
// the file had before it.
pub fn compile(experiment: Experiment) -> Plan {
  claim if succeeds {
    result.is_sound(experiment) and result.is_laid_out_for(experiment)
  }

  // withdrawing_costs_nothing rests on these two.
  spec whole = experiment.before_withdrawals()
  claim if succeeds and experiment.withdrawn.is_empty() {
    afresh(experiment) succeeds and identical(result, afresh(experiment))
  }

  claim if not experiment.withdrawn.is_empty() and afresh(whole) succeeds {
    if succeeds {
      result.draws_no_more_than(afresh(whole))
    } else {
      withdrawal.names_a_control(experiment)
    }
  }

  if experiment.withdrawn.is_empty() { return afresh(experiment) }

  earlier = afresh(experiment.before_withdrawals()) catch _ { return afresh(experiment) }

  // The plates have room, so this can only fail for its mixes, or for a control that `kept` refuses
  // too.
  fresh = afresh(experiment) catch _ { return kept(experiment, earlier) }
  if fresh.is_worse_than(earlier) { kept(experiment, earlier) } else { fresh }
}

fn Plan.is_worse_than(self, earlier: Plan) -> Bool {
  before = earlier.tubes_without_a_blank()
  supplies.draws_more(all_moves(@plates), all_moves(earlier.plates))
    // A withdrawal leaves every blank, so both plans have the same recipes here.
    or @tubes_without_a_blank().any((recipe, tubes) => tubes.size > before[recipe].size)
}

// For each recipe that has a blank, the tubes of mix that its blanks don't vouch for.
pub fn Plan.tubes_without_a_blank(self) -> Map<Size, List<Size>> {
  var by_recipe = Map<Size, List<Size>>()
  for plate in @plates {
    for well in plate.wells {
      if well is some(reaction) and reaction.subject is :blank(_) {
        by_recipe[reaction.recipe] = []
      }
    }
  }

  for plate in @plates {
    for used in plate.unvouched {
      if edit by_recipe.get(used.recipe) is some(tubes) { tubes.push(used.tube) }
    }
  }

  by_recipe
}

// What's proved of every plan. Nothing here runs. `Plan.is_sound` gathers the rules for one plan.
part of plan

spec fn PlatePlan.moves(self) -> [Transfer] { @steps.map(step => step.transfer) }

spec fn moves_of(plates: [PlatePlan]) -> [Transfer] {
  last = plates.last() else return []
  moves_of(plates[..plates.size - 1]) + last.moves()
}

// Each request of its share gets its wells, and no other well is used. Only those of the withdrawn
// samples are then left empty, and never a control's that the plate still needs.
spec fn PlatePlan.meets_its_share(self, experiment: Experiment) -> Bool {
  layout.meets_requests(experiment, @share.tests + @share.checks, @laid_out)
    and withdrawal.moves_no_other_well(experiment, @laid_out, @wells)
    and withdrawal.keeps_controls(experiment, @laid_out)
}

// No step draws from a withdrawn sample, or goes into a well that was laid out for one.
spec fn PlatePlan.avoids_withdrawn(self, experiment: Experiment) -> Bool {
  every step in @steps {
    (if step.transfer.from is :sample(sample) { not experiment.withdrawn.has(sample) })
      and if step.transfer.to is :well(well)
          and @laid_out.get(well) is some(some(reaction))
          and reaction.subject is :sample(sample) {
            not experiment.withdrawn.has(sample)
          }
  }
}

// These hold because of the audit, which stops a plan that would break them. A plate starts with no
// mixes, so they also rule out a draw from another plate's.
spec fn PlatePlan.is_audited(self, experiment: Experiment) -> Bool {
  // Each well ends with exactly its recipe, and no share of a mix is rounded on the way.
  liquids.fills_wells(experiment, @wells, @moves())
    and liquids.shares_are_exact(@moves())
    // No mix is drawn below its unusable remainder, and no well or tube of mix overflows.
    and liquids.overdraws_no_mix(experiment.equipment, @moves())
    and liquids.spills_nothing(experiment.equipment, @wells.size, @moves())
    // A well tests its own sample and no other, and a blank has no trace of any.
    and every well, assigned in @wells {
      every sample: Size {
        if assigned is some(reaction) {
          liquids.has_sample(@moves(), well, sample) == (reaction.subject == :sample(sample))
        }
      }
    }
}

spec fn PlatePlan.has_sound_steps(self, experiment: Experiment) -> Bool {
  every step in @steps {
    // A sample only goes in its own wells, so never in a blank.
    transfers.keeps_samples_apart(step.transfer, @wells)
      // Its strokes add up to its volume, and are within their pipette's limits.
      and pipettes.delivers(step.strokes, experiment.equipment.pipettes, step.transfer.volume)
  }
}

spec fn PlatePlan.has_sound_tips(self, experiment: Experiment) -> Bool {
  // A tip that has touched a sample, or anything else but its own reagent, enters nothing else.
  tips.discards_sample_tips(@steps)
    and tips.discards_soiled_tips(@steps)
    and tips.keeps_tips_to_one_source(@steps)
    // Each pipette's tip count is the number of tips that its steps use.
    and @tip_counts.size == experiment.equipment.pipettes.size
    and tips.counts_every_tip(@tip_counts, @steps)
}

// A tube of mix is listed if it's pipetted into a sample's well and reaches no blank of that recipe
// on this plate, and only then.
spec fn PlatePlan.lists_unvouched_tubes(self) -> Bool {
  every used: TubeUse {
    @unvouched.has(used)
      == (vouching.fills_a_sample(@wells, @moves(), used)
        and not vouching.reaches_a_blank(@wells, @moves(), used))
  }
}

// A plate's tubes of mix have higher numbers than those of any plate before it.
spec fn numbers_run_on(plates: [PlatePlan]) -> Bool {
  every at, plate in plates {
    every earlier in 0..at {
      every step in plate.steps {
        if step.transfer.to is :mix(tube) { plates[earlier].makes_tubes_in(0, tube) }
      }
    }
  }
}

spec fn PlatePlan.makes_tubes_in(self, first: Int, end: Int) -> Bool {
  every step in @steps {
    if step.transfer.to is :mix(tube) { first <= tube < end }
  }
}

spec fn PlatePlan.is_sound(self, experiment: Experiment) -> Bool {
  @meets_its_share(experiment)
    and @avoids_withdrawn(experiment)
    and @is_audited(experiment)
    and @has_sound_steps(experiment)
    and @has_sound_tips(experiment)
    and @lists_unvouched_tubes()
}

spec fn Plan.has_sound_totals(self, experiment: Experiment) -> Bool {
  // Each pipette's count for the survey is the sum of those for the plates.
  @tip_counts.size == experiment.equipment.pipettes.size
    and (every plate in @plates { plate.tip_counts.size == @tip_counts.size })
    and (every pipette, counted in @tip_counts {
      counted == @plates.sum(plate => plate.tip_counts[pipette])
    })
    // The plates together draw no ingredient or sample below its unusable remainder.
    and supplies.overdraws_nothing(experiment, moves_of(@plates))
    // Nor one that starts with the amount that the plan says it needs, and no less would do.
    and supplies.covers_every_draw(@supplies, experiment, moves_of(@plates))
    and supplies.lists_nothing_else(@supplies, experiment, moves_of(@plates))
}

spec fn Plan.is_sound(self, experiment: Experiment) -> Bool {
  shares = @plates.map(plate => plate.share)
  spreading.covers_tests(experiment, shares)
    and spreading.repeats_checks(experiment, shares)
    and (every plate in @plates { plate.is_sound(experiment) })
    and numbers_run_on(@plates)
    and @has_sound_totals(experiment)
}

// The plates are filled by these two calls, which withdrawal.stet proves to ignore `withdraw`.
spec fn Plan.is_laid_out_for(self, experiment: Experiment) -> Bool {
  spreading.split(experiment) returns shares
    and @plates.map(plate => plate.share) == shares
    and every plate in @plates {
      layout.assign(experiment, plate.share.requests()) returns wells and plate.laid_out == wells
    }
}

spec fn Plan.draws_no_more_than(self, earlier: Plan) -> Bool {
  supplies.draws_no_more(moves_of(@plates), moves_of(earlier.plates))
}

// Withdrawing samples that aren't controls never gets a working file refused. No withdrawal makes
// one need more of an ingredient.
pub proof fn withdrawing_costs_nothing(experiment: Experiment) {
  require not experiment.withdrawn.is_empty()

  spec whole = experiment.before_withdrawals()
  claim if compile(whole) returns _ and compile(experiment) fails {
    withdrawal.names_a_control(experiment)
  }

  claim if compile(whole) returns earlier and compile(experiment) returns later {
    later.draws_no_more_than(earlier)
  }
}

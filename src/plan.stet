// Compiles an experiment into the steps that fill its plates.
import ./audit
import ./batches
import ./experiment { Experiment }
import ./layout { Reaction }
import ./liquids
import ./pipettes
import ./spreading { Share }
import ./supplies { Supply }
import ./tips { Step }
import ./transfers { Transfer }
import ./unmeasurable
import ./vouching { TubeUse }
import ./withdrawal

// All that's done for one plate. It has a tip count for each pipette.
pub data PlatePlan {
  share: ProofOnly<Share>,
  // The wells before any sample is withdrawn.
  laid_out: ProofOnly<List<Reaction?>>,
  wells: List<Reaction?>,
  steps: List<Step>,
  tip_counts: List<Int>,
  unvouched: Set<TubeUse>,
}

// The supplies and the tip counts are for all the plates together.
pub data Plan { plates: List<PlatePlan>, supplies: List<Supply>, tip_counts: List<Int> }

spec fn PlatePlan.moves(self) -> [Transfer] { @steps.map(step => step.transfer) }

spec fn moves_of(plates: [PlatePlan]) -> [Transfer] {
  last = plates.last() else return []
  moves_of(plates[..plates.size - 1]) + last.moves()
}

// Each request of its share gets its wells, and no other well is used. Only those of the withdrawn
// samples are then left empty, and never a control's that the plate still needs.
spec fn PlatePlan.meets_its_share(self, experiment: Experiment) -> Bool {
  layout.meets_requests(experiment, @share.tests + @share.checks, @laid_out)
    and withdrawal.moves_no_other_well(experiment, @laid_out, @wells)
    and withdrawal.keeps_controls(experiment, @laid_out)
}

// No step draws from a withdrawn sample, or goes into a well that was laid out for one.
spec fn PlatePlan.avoids_withdrawn(self, experiment: Experiment) -> Bool {
  every step in @steps {
    (if step.transfer.from is :sample(sample) { not experiment.withdrawn.has(sample) })
      and if step.transfer.to is :well(well)
          and @laid_out.get(well) is some(some(reaction))
          and reaction.subject is :sample(sample) {
            not experiment.withdrawn.has(sample)
          }
  }
}

// These hold because of the audit, which stops a plan that would break them. A plate starts with no
// mixes, so they also rule out a draw from another plate's.
spec fn PlatePlan.is_audited(self, experiment: Experiment) -> Bool {
  // Each well ends with exactly its recipe, and no share of a mix is rounded on the way.
  liquids.fills_wells(experiment, @wells, @moves())
    and liquids.shares_are_exact(@moves())
    // No mix is drawn below its unusable remainder, and no well or tube of mix overflows.
    and liquids.overdraws_no_mix(experiment.equipment, @moves())
    and liquids.spills_nothing(experiment.equipment, @wells.size, @moves())
    // A well tests its own sample and no other, and a blank has no trace of any.
    and every well, assigned in @wells {
      every sample: Size {
        if assigned is some(reaction) {
          liquids.has_sample(@moves(), well, sample) == (reaction.subject == :sample(sample))
        }
      }
    }
}

spec fn PlatePlan.has_sound_steps(self, experiment: Experiment) -> Bool {
  every step in @steps {
    // A sample only goes in its own wells, so never in a blank.
    transfers.keeps_samples_apart(step.transfer, @wells)
      // Its strokes add up to its volume, and are within their pipette's limits.
      and pipettes.delivers(step.strokes, experiment.equipment.pipettes, step.transfer.volume)
  }
}

spec fn PlatePlan.has_sound_tips(self, experiment: Experiment) -> Bool {
  // A tip that has touched a sample, or anything else but its own reagent, enters nothing else.
  tips.discards_sample_tips(@steps)
    and tips.discards_soiled_tips(@steps)
    and tips.keeps_tips_to_one_source(@steps)
    // Each pipette's tip count is the number of tips that its steps use.
    and @tip_counts.size == experiment.equipment.pipettes.size
    and tips.counts_every_tip(@tip_counts, @steps)
}

// A tube of mix is listed if it's pipetted into a sample's well and reaches no blank of that recipe
// on this plate, and only then.
spec fn PlatePlan.lists_unvouched_tubes(self) -> Bool {
  every used: TubeUse {
    @unvouched.has(used)
      == (vouching.fills_a_sample(@wells, @moves(), used)
        and not vouching.reaches_a_blank(@wells, @moves(), used))
  }
}

// A plate's tubes of mix have higher numbers than those of any plate before it.
spec fn numbers_run_on(plates: [PlatePlan]) -> Bool {
  every at, plate in plates {
    every earlier in 0..at {
      every step in plate.steps {
        if step.transfer.to is :mix(tube) { plates[earlier].makes_tubes_in(0, tube) }
      }
    }
  }
}

spec fn PlatePlan.makes_tubes_in(self, first: Int, end: Int) -> Bool {
  every step in @steps {
    if step.transfer.to is :mix(tube) { first <= tube < end }
  }
}

spec fn PlatePlan.is_sound(self, experiment: Experiment) -> Bool {
  @meets_its_share(experiment)
    and @avoids_withdrawn(experiment)
    and @is_audited(experiment)
    and @has_sound_steps(experiment)
    and @has_sound_tips(experiment)
    and @lists_unvouched_tubes()
}

spec fn Plan.has_sound_totals(self, experiment: Experiment) -> Bool {
  // Each pipette's count for the survey is the sum of those for the plates.
  @tip_counts.size == experiment.equipment.pipettes.size
    and (every plate in @plates { plate.tip_counts.size == @tip_counts.size })
    and (every pipette, counted in @tip_counts {
      counted == @plates.sum(plate => plate.tip_counts[pipette])
    })
    // The plates together draw no ingredient or sample below its unusable remainder.
    and supplies.overdraws_nothing(experiment, moves_of(@plates))
    // Nor one that starts with the amount that the plan says it needs, and no less would do.
    and supplies.covers_every_draw(@supplies, experiment, moves_of(@plates))
    and supplies.lists_nothing_else(@supplies, experiment, moves_of(@plates))
}

spec fn Plan.is_sound(self, experiment: Experiment) -> Bool {
  shares = @plates.map(plate => plate.share)
  spreading.covers_tests(experiment, shares)
    and spreading.repeats_checks(experiment, shares)
    and (every plate in @plates { plate.is_sound(experiment) })
    and numbers_run_on(@plates)
    and @has_sound_totals(experiment)
}

spec fn Plan.draws_no_more_than(self, earlier: Plan) -> Bool {
  supplies.draws_no_more(moves_of(@plates), moves_of(earlier.plates))
}

// The mixes are chosen afresh after a withdrawal, unless that's worse than keeping the plan that
// the file had before it.
pub fn compile(experiment: Experiment) -> Plan {
  claim if succeeds { result.is_sound(experiment) }

  // The plates are filled by these two calls, which withdrawal.stet proves to ignore `withdraw`.
  claim if succeeds {
    result.plates.map(plate => plate.share) == spreading.split(experiment)
      and every plate in result.plates {
        plate.laid_out == layout.assign(experiment, plate.share.requests())
      }
  }

  // withdrawing_costs_nothing rests on these two.
  spec whole = Experiment { ..experiment, withdrawn: Map() }
  claim if succeeds and experiment.withdrawn.is_empty() {
    afresh(experiment) succeeds and identical(result, afresh(experiment))
  }

  claim if not experiment.withdrawn.is_empty() and afresh(whole) succeeds {
    if succeeds {
      result.draws_no_more_than(afresh(whole))
    } else {
      withdrawal.names_a_control(experiment)
    }
  }

  if experiment.withdrawn.is_empty() { return afresh(experiment) }

  earlier = afresh(Experiment { ..experiment, withdrawn: Map() }) catch _ {
    return afresh(experiment)
  }

  // The plates have room, so this can only fail for its mixes, or for a control that `kept` refuses
  // too.
  fresh = afresh(experiment) catch _ { return kept(experiment, earlier) }
  if fresh.is_worse_than(earlier) { kept(experiment, earlier) } else { fresh }
}

fn Plan.is_worse_than(self, earlier: Plan) -> Bool {
  before = earlier.tubes_without_a_blank()
  supplies.draws_more(all_moves(@plates), all_moves(earlier.plates))
    // A withdrawal leaves every blank, so both plans have the same recipes here.
    or @tubes_without_a_blank().any((recipe, tubes) => tubes.size > before[recipe].size)
}

// For each recipe that has a blank, the tubes of mix that its blanks don't vouch for.
pub fn Plan.tubes_without_a_blank(self) -> Map<Size, List<Size>> {
  var by_recipe = Map<Size, List<Size>>()
  for plate in @plates {
    for well in plate.wells {
      if well is some(reaction) and reaction.subject is :blank(_) {
        by_recipe[reaction.recipe] = []
      }
    }
  }

  for plate in @plates {
    for used in plate.unvouched {
      if edit by_recipe.get(used.recipe) is some(tubes) { tubes.push(used.tube) }
    }
  }

  by_recipe
}

// Withdrawing samples that aren't controls never gets a working file refused. No withdrawal makes
// one need more of an ingredient.
pub proof fn withdrawing_costs_nothing(experiment: Experiment) {
  require not experiment.withdrawn.is_empty()

  spec whole = Experiment { ..experiment, withdrawn: Map() }
  claim if compile(whole) returns _ and compile(experiment) fails {
    withdrawal.names_a_control(experiment)
  }

  claim if compile(whole) returns earlier and compile(experiment) returns later {
    later.draws_no_more_than(earlier)
  }
}

// Chooses each plate's mixes for the wells that it has left.
fn afresh(experiment: Experiment) -> Plan {
  claim if succeeds { result.is_sound(experiment) }
  claim if succeeds {
    result.plates.map(plate => plate.share) == spreading.split(experiment)
      and every plate in result.plates {
        plate.laid_out == layout.assign(experiment, plate.share.requests())
      }
  }

  var plates = List<PlatePlan>(), next_tube: Size = 0
  spread = spreading.split(experiment)
  for at, share in spread {
    invariant plates.map(plate => plate.share) == spread[..at]
    invariant every plate in plates { plate.makes_tubes_in(0, next_tube) }

    laid_out = layout.assign(experiment, share.requests())
    withdrawal.check_controls(experiment, laid_out)
    wells = withdrawal.wells_left(experiment, laid_out)
    requests = withdrawal.requests_left(experiment, share.requests())
    moves = transfers.list(experiment, wells, batches.fills(experiment, requests, wells))
    plates.push(finish_plate(experiment, proof_only(share), laid_out, wells, moves, edit next_tube))
  }

  with_totals(experiment, plates)
}

// The plan from before the withdrawal, less all that only served the withdrawn samples' wells.
fn kept(experiment: Experiment, earlier: Plan) -> Plan {
  proved require earlier.is_sound(Experiment { ..experiment, withdrawn: Map() })
  claim if succeeds {
    result.is_sound(experiment) and result.draws_no_more_than(earlier)
  }

  claim if fails { withdrawal.names_a_control(experiment) }
  claim if succeeds {
    result.plates.size == earlier.plates.size and every at, plate in result.plates {
      plate.share == earlier.plates[at].share and plate.laid_out == earlier.plates[at].laid_out
    }
  }

  var plates = List<PlatePlan>(), next_tube: Size = 0
  for at, plate in earlier.plates {
    invariant plates.map(done => done.share) == earlier.plates[..at].map(done => done.share)
    invariant every done in plates { done.makes_tubes_in(0, next_tube) }
    invariant supplies.draws_no_more(moves_of(plates), moves_of(earlier.plates[..at]))

    prove plate.wells == plate.laid_out
    withdrawal.check_controls(experiment, plate.wells)
    wells = withdrawal.wells_left(experiment, plate.wells)
    moves = withdrawal.moves_left(wells, plate.steps.map(step => step.transfer))
    prove every step in plate.steps {
      pipettes.is_measurable(experiment.equipment.pipettes, step.transfer.volume)
    } by {
      pipettes.delivered_is_measurable(
        step.strokes, experiment.equipment.pipettes, step.transfer.volume,
      )
    }

    plates.push(finish_plate(experiment, plate.share, plate.wells, wells, moves, edit next_tube))
  }

  prove supplies.overdraws_nothing(experiment, moves_of(plates))
  with_totals(experiment, plates)
}

fn with_totals(experiment: Experiment, take plates: List<PlatePlan>) -> Plan {
  proved require every plate in plates { plate.has_sound_tips(experiment) }
  claim succeeds == supplies.overdraws_nothing(experiment, moves_of(old plates))
  claim if succeeds {
    identical(result.plates, old plates) and result.has_sound_totals(experiment)
  }

  tip_counts = List.filled_by(
    experiment.equipment.pipettes.size,
    pipette => plates.sum(plate => plate.tip_counts[pipette]),
  )

  Plan { supplies: supplies.list(experiment, all_moves(plates)), plates, tip_counts }
}

fn all_moves(plates: [PlatePlan]) -> List<Transfer> {
  claim result == moves_of(plates)

  plates.flat_map(plate => plate.steps.map(step => step.transfer))
}

// Audits a plate's transfers and turns them into steps. Its tubes of mix take their numbers from
// `next_tube`.
fn finish_plate(
  experiment: Experiment,
  share: ProofOnly<Share>,
  laid_out: List<Reaction?>,
  take wells: List<Reaction?>,
  take moves: List<Transfer>,
  edit next_tube: Size,
) -> PlatePlan {
  proved require layout.meets_requests(experiment, share.tests + share.checks, laid_out)
  proved require withdrawal.moves_no_other_well(experiment, laid_out, wells)
  proved require withdrawal.keeps_controls(experiment, laid_out)
  proved require every transfer in moves { transfers.keeps_samples_apart(transfer, wells) }
  claim succeeds == every transfer in old moves {
    pipettes.is_measurable(experiment.equipment.pipettes, transfer.volume)
  }

  claim if succeeds { result.share == share and result.laid_out == laid_out }
  claim if succeeds { supplies.draws_no_more(result.moves(), old moves) }
  claim if succeeds {
    old next_tube <= next_tube and result.makes_tubes_in(old next_tube, next_tube)
  }

  claim if succeeds { result.is_sound(experiment) }

  next_tube = transfers.number_tubes_from(edit moves, next_tube)
  if not audit.passes(experiment, wells, moves) { panic("the plan failed its own audit") }

  proof empty_wells_get_nothing(experiment, wells, moves)
  steps = tips.assign(moves, experiment.equipment.pipettes) catch e {
    fail unmeasurable.refusal(experiment, wells, e.transfer)
  }

  tip_counts = tips.count(steps, experiment.equipment.pipettes.size)
  unvouched = vouching.unvouched(wells, moves)
  PlatePlan { share, laid_out: proof_only(laid_out), wells, steps, tip_counts, unvouched }
}

proof fn empty_wells_get_nothing(experiment: Experiment, wells: [Reaction?], moves: [Transfer]) {
  require liquids.fills_wells(experiment, wells, moves)
  claim every transfer in moves {
    if transfer.to is :well(well) and well < wells.size { wells[well] is not none }
  }
}

// Compiles an experiment into the steps that fill its plates.
import ./audit
import ./batches
import ./experiment { Experiment }
import ./layout { Reaction }
import ./liquids
import ./pipettes
import ./sizing
import ./spreading { Share }
import ./supplies { Supply }
import ./syntax { Mistake }
import ./tips { Step }
import ./transfers { Source, Transfer }
import ./volume
import ./vouching { TubeUse }
import ./withdrawal

// All that's done for one plate. It has a tip count for each pipette.
pub data PlatePlan {
  share: ProofOnly<Share>,
  // The wells before any sample is withdrawn.
  laid_out: ProofOnly<List<Reaction?>>,
  wells: List<Reaction?>,
  steps: List<Step>,
  tip_counts: List<Int>,
  unvouched: Set<TubeUse>,
}

// The supplies and the tip counts are for all the plates together.
pub data Plan { plates: List<PlatePlan>, supplies: List<Supply>, tip_counts: List<Int> }

spec fn PlatePlan.moves(self) -> [Transfer] { @steps.map(step => step.transfer) }

spec fn moves_of(plates: [PlatePlan]) -> [Transfer] {
  last = plates.last() else return []
  moves_of(plates[..plates.size - 1]) + last.moves()
}

// Each request of its share gets its wells, and no other well is used. Only those of the withdrawn
// samples are then left empty, and never a control's that the plate still needs.
spec fn PlatePlan.meets_its_share(self, experiment: Experiment) -> Bool {
  layout.meets_requests(experiment, @share.tests + @share.checks, @laid_out)
    and withdrawal.moves_no_other_well(experiment, @laid_out, @wells)
    and withdrawal.keeps_controls(experiment, @laid_out)
}

// No step draws from a withdrawn sample, or goes into a well that was laid out for one.
spec fn PlatePlan.avoids_withdrawn(self, experiment: Experiment) -> Bool {
  every step in @steps {
    (if step.transfer.from is :sample(sample) { not experiment.withdrawn.has(sample) })
      and if step.transfer.to is :well(well)
          and @laid_out.get(well) is some(some(reaction))
          and reaction.subject is :sample(sample) {
            not experiment.withdrawn.has(sample)
          }
  }
}

// These hold because of the audit, which stops a plan that would break them. A plate starts with no
// mixes, so they also rule out a draw from another plate's.
spec fn PlatePlan.is_audited(self, experiment: Experiment) -> Bool {
  // Each well ends with exactly its recipe, and no share of a mix is rounded on the way.
  liquids.fills_wells(experiment, @wells, @moves())
    and liquids.shares_are_exact(@moves())
    // No mix is drawn below its unusable remainder, and no well or tube of mix overflows.
    and liquids.overdraws_no_mix(experiment.equipment, @moves())
    and liquids.spills_nothing(experiment.equipment, @wells.size, @moves())
    // A well tests its own sample and no other, and a blank has no trace of any.
    and every well, assigned in @wells {
      every sample: Size {
        if assigned is some(reaction) {
          liquids.has_sample(@moves(), well, sample) == (reaction.subject == :sample(sample))
        }
      }
    }
}

spec fn PlatePlan.has_sound_steps(self, experiment: Experiment) -> Bool {
  every step in @steps {
    // A sample only goes in its own wells, so never in a blank.
    transfers.keeps_samples_apart(step.transfer, @wells)
      // Its strokes add up to its volume, and are within their pipette's limits.
      and pipettes.delivers(step.strokes, experiment.equipment.pipettes, step.transfer.volume)
  }
}

spec fn PlatePlan.has_sound_tips(self, experiment: Experiment) -> Bool {
  // A tip that has touched a sample, or anything else but its own reagent, enters nothing else.
  tips.discards_sample_tips(@steps)
    and tips.discards_soiled_tips(@steps)
    and tips.keeps_tips_to_one_source(@steps)
    // Each pipette's tip count is the number of tips that its steps use.
    and @tip_counts.size == experiment.equipment.pipettes.size
    and tips.counts_every_tip(@tip_counts, @steps)
}

// A tube of mix is listed if it's pipetted into a sample's well and reaches no blank of that recipe
// on this plate, and only then.
spec fn PlatePlan.lists_unvouched_tubes(self) -> Bool {
  every used: TubeUse {
    @unvouched.has(used)
      == (vouching.fills_a_sample(@wells, @moves(), used)
        and not vouching.reaches_a_blank(@wells, @moves(), used))
  }
}

// A plate's tubes of mix have higher numbers than those of any plate before it.
spec fn numbers_run_on(plates: [PlatePlan]) -> Bool {
  every at, plate in plates {
    every earlier in 0..at {
      every step in plate.steps {
        if step.transfer.to is :mix(tube) { plates[earlier].makes_tubes_in(0, tube) }
      }
    }
  }
}

spec fn PlatePlan.makes_tubes_in(self, first: Int, end: Int) -> Bool {
  every step in @steps {
    if step.transfer.to is :mix(tube) { first <= tube < end }
  }
}

pub fn compile(experiment: Experiment) -> Plan {
  claim if succeeds {
    shares = result.plates.map(plate => plate.share)
    spreading.covers_tests(experiment, shares) and spreading.repeats_checks(experiment, shares)
  }

  claim if succeeds {
    every plate in result.plates {
      plate.meets_its_share(experiment)
        and plate.avoids_withdrawn(experiment)
        and plate.is_audited(experiment)
        and plate.has_sound_steps(experiment)
        and plate.has_sound_tips(experiment)
        and plate.lists_unvouched_tubes()
    }
  }

  // The plates are filled by these two calls, which withdrawal.stet proves to ignore `withdraw`.
  claim if succeeds {
    result.plates.map(plate => plate.share) == spreading.split(experiment)
      and every plate in result.plates {
        plate.laid_out == layout.assign(experiment, plate.share.requests())
      }
  }

  claim if succeeds { numbers_run_on(result.plates) }

  // Each pipette's count for the survey is the sum of those for the plates.
  claim if succeeds {
    result.tip_counts.size == experiment.equipment.pipettes.size
      and every pipette, counted in result.tip_counts {
        counted == result.plates.sum(plate => plate.tip_counts[pipette])
      }
  }

  // The plates together draw no ingredient or sample below its unusable remainder.
  claim if succeeds {
    supplies.overdraws_nothing(experiment, moves_of(result.plates))
  }

  // Nor one that starts with the amount that the plan says it needs, and no less would do.
  claim if succeeds {
    supplies.covers_every_draw(result.supplies, experiment, moves_of(result.plates))
      and supplies.lists_nothing_else(result.supplies, experiment, moves_of(result.plates))
  }

  var plates = List<PlatePlan>(), moves = List<Transfer>(), next_tube: Size = 0
  spread = spreading.split(experiment)
  for at, share in spread {
    invariant plates.map(plate => plate.share) == spread[..at] and moves == moves_of(plates)
    invariant every plate in plates { plate.makes_tubes_in(0, next_tube) }

    plate = compile_plate(experiment, share, edit next_tube)
    moves.append(plate.steps.map(step => step.transfer))
    plates.push(plate)
  }

  tip_counts = List.filled_by(
    experiment.equipment.pipettes.size,
    pipette => plates.sum(plate => plate.tip_counts[pipette]),
  )

  Plan { plates, supplies: supplies.list(experiment, moves), tip_counts }
}

// Withdrawing samples that aren't controls never gets a working file refused. No withdrawal makes
// one need more of an ingredient.
pub proof fn withdrawing_costs_nothing(experiment: Experiment) {
  spec whole = Experiment { ..experiment, withdrawn: Map() }
  claim if gets_a_plan(whole) and not gets_a_plan(experiment) {
    any sample: Size {
      experiment.withdrawn.has(sample) and experiment.controls.has(sample)
    }
  }

  claim draws_no_more(experiment, compile(experiment), compile(whole)) catch _ { true }
}

fn gets_a_plan(experiment: Experiment) -> Bool {
  _ = compile(experiment) catch _ { return false }
  true
}

spec fn draws_no_more(experiment: Experiment, later: Plan, earlier: Plan) -> Bool {
  every at, _ in experiment.ingredients {
    supplies.total_drawn(moves_of(later.plates), :reagent(:ingredient(at)))
      <= supplies.total_drawn(moves_of(earlier.plates), :reagent(:ingredient(at)))
  }
}

// Its tubes of mix take their numbers from `next_tube`.
fn compile_plate(experiment: Experiment, share: Share, edit next_tube: Size) -> PlatePlan {
  claim if succeeds {
    old next_tube <= next_tube and result.makes_tubes_in(old next_tube, next_tube)
  }

  claim if succeeds { result.share == share and result.meets_its_share(experiment) }
  claim if succeeds {
    result.laid_out == layout.assign(experiment, share.requests())
  }

  claim if succeeds { result.avoids_withdrawn(experiment) }
  claim if succeeds { result.is_audited(experiment) }
  claim if succeeds { result.has_sound_steps(experiment) }
  claim if succeeds { result.has_sound_tips(experiment) }
  claim if succeeds { result.lists_unvouched_tubes() }

  laid_out = layout.assign(experiment, share.requests())
  withdrawal.check_controls(experiment, laid_out)
  wells = withdrawal.wells_left(experiment, laid_out)
  requests = withdrawal.requests_left(experiment, share.requests())
  var moves = transfers.list(experiment, wells, batches.fills(experiment, requests, wells))
  next_tube = transfers.number_tubes_from(edit moves, next_tube)
  if not audit.passes(experiment, wells, moves) { panic("the plan failed its own audit") }

  proof empty_wells_get_nothing(experiment, wells, moves)
  steps = tips.assign(moves, experiment.equipment.pipettes) catch e {
    fail unmeasurable(experiment, wells, e.transfer)
  }

  tip_counts = tips.count(steps, experiment.equipment.pipettes.size)
  unvouched = vouching.unvouched(wells, moves)
  PlatePlan {
    share: proof_only(share),
    laid_out: proof_only(laid_out),
    wells,
    steps,
    tip_counts,
    unvouched,
  }
}

proof fn empty_wells_get_nothing(experiment: Experiment, wells: [Reaction?], moves: [Transfer]) {
  require liquids.fills_wells(experiment, wells, moves)
  claim every transfer in moves {
    if transfer.to is :well(well) and well < wells.size { wells[well] is not none }
  }
}

fn unmeasurable(experiment: Experiment, wells: [Reaction?], transfer: Transfer) -> Mistake {
  :well(well) = transfer.to else panic("a mix is sized so that its parts can be measured")
  reaction = wells[well] else panic("only an assigned well receives anything")
  recipe = experiment.recipes[reaction.recipe]

  // What fills the sample's place is never premixed.
  var from = transfer.from, amount = transfer.volume, excuse = ""
  if amount != recipe.sample_volume {
    excuse = ", and no way was found to premix it"

    // The first transfer to fail may be one that a mix could have made, but for another.
    if recipe.doses.first_where(
      dose => sizing.is_beyond_any_mix(dose, recipe, experiment.equipment)
    ) is some(dose) {
      (from, amount) = (:reagent(:ingredient(dose.ingredient)), dose.volume)
      excuse = ", even in a mix that fills a tube"
    }
  }

  what = "{volume.show(amount)} of {source_name(experiment, from)}"
  Mistake {
    line: recipe.line,
    message: "no pipette can measure {what} for recipe '{recipe.name}'{excuse}",
  }
}

pub fn source_name(experiment: Experiment, source: Source) -> Text {
  match source {
    :reagent(:ingredient(ingredient)) => experiment.ingredients[ingredient].name
    :reagent(:mix(tube)) => mix_name(tube)
    :sample(sample) => experiment.samples[sample].name
  }
}

// The space keeps it apart from every name that a file can declare.
pub fn mix_name(tube: Size) -> Text { "mix {tube + 1}" }

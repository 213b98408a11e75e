// Builds a plan a plate at a time, with mixes that are chosen `afresh` or `kept` from another plan.
part of plan

// Chooses each plate's mixes for the wells that it has left.
fn afresh(experiment: Experiment) -> Plan {
  claim if succeeds {
    result.is_sound(experiment) and result.is_laid_out_for(experiment)
  }

  var plates = List<PlatePlan>(), next_tube: Size = 0
  spread = spreading.split(experiment)
  for at, share in spread {
    invariant plates.map(plate => plate.share) == spread[..at]
    invariant every plate in plates { plate.makes_tubes_in(0, next_tube) }

    requests = share.requests()
    laid_out = layout.assign(experiment, requests)
    wells = withdrawal.wells_left(experiment, laid_out)
    moves = transfers.list(experiment, wells, batches.fills(experiment, requests, wells))
    plates.push(finish_plate(experiment, proof_only(share), laid_out, wells, moves, edit next_tube))
  }

  with_totals(experiment, plates)
}

// The plan from before the withdrawal, less all that only served the withdrawn samples' wells.
fn kept(experiment: Experiment, earlier: Plan) -> Plan {
  proved require earlier.is_sound(experiment.before_withdrawals())
  claim if succeeds {
    result.is_sound(experiment) and result.draws_no_more_than(earlier)
  }

  claim if fails { withdrawal.names_a_control(experiment) }
  claim if succeeds {
    result.plates.size == earlier.plates.size and every at, plate in result.plates {
      plate.share == earlier.plates[at].share and plate.laid_out == earlier.plates[at].laid_out
    }
  }

  var plates = List<PlatePlan>(), next_tube: Size = 0
  for at, plate in earlier.plates {
    invariant plates.map(done => done.share) == earlier.plates[..at].map(done => done.share)
    invariant every done in plates { done.makes_tubes_in(0, next_tube) }
    invariant supplies.draws_no_more(moves_of(plates), moves_of(earlier.plates[..at]))

    prove plate.wells == plate.laid_out
    wells = withdrawal.wells_left(experiment, plate.wells)
    moves = withdrawal.moves_left(wells, plate.steps.map(step => step.transfer))
    prove every step in plate.steps {
      pipettes.is_measurable(experiment.equipment.pipettes, step.transfer.volume)
    } by {
      pipettes.delivered_is_measurable(
        step.strokes, experiment.equipment.pipettes, step.transfer.volume,
      )
    }

    plates.push(finish_plate(experiment, plate.share, plate.wells, wells, moves, edit next_tube))
  }

  prove supplies.overdraws_nothing(experiment, moves_of(plates))
  with_totals(experiment, plates)
}

fn with_totals(experiment: Experiment, take plates: List<PlatePlan>) -> Plan {
  proved require every plate in plates { plate.has_sound_tips(experiment) }
  claim succeeds == supplies.overdraws_nothing(experiment, moves_of(old plates))
  claim if succeeds {
    identical(result.plates, old plates) and result.has_sound_totals(experiment)
  }

  tip_counts = List.filled_by(
    experiment.equipment.pipettes.size,
    pipette => plates.sum(plate => plate.tip_counts[pipette]),
  )

  Plan { supplies: supplies.list(experiment, all_moves(plates)), plates, tip_counts }
}

fn all_moves(plates: [PlatePlan]) -> List<Transfer> {
  claim result == moves_of(plates)

  plates.flat_map(plate => plate.steps.map(step => step.transfer))
}

// Audits a plate's transfers and turns them into steps. Its tubes of mix take their numbers from
// `next_tube`.
fn finish_plate(
  experiment: Experiment,
  share: ProofOnly<Share>,
  laid_out: List<Reaction?>,
  take wells: List<Reaction?>,
  take moves: List<Transfer>,
  edit next_tube: Size,
) -> PlatePlan {
  proved require layout.meets_requests(experiment, share.tests + share.checks, laid_out)
  proved require withdrawal.moves_no_other_well(experiment, laid_out, wells)
  proved require withdrawal.keeps_controls(experiment, laid_out)
  proved require every transfer in moves { transfers.keeps_samples_apart(transfer, wells) }
  claim succeeds == every transfer in old moves {
    pipettes.is_measurable(experiment.equipment.pipettes, transfer.volume)
  }

  claim if succeeds { result.share == share and result.laid_out == laid_out }
  claim if succeeds { supplies.draws_no_more(result.moves(), old moves) }
  claim if succeeds {
    old next_tube <= next_tube and result.makes_tubes_in(old next_tube, next_tube)
  }

  claim if succeeds { result.is_sound(experiment) }

  next_tube = transfers.number_tubes_from(edit moves, next_tube)
  if not audit.passes(experiment, wells, moves) { panic("the plan failed its own audit") }

  proof empty_wells_get_nothing(experiment, wells, moves)
  steps = tips.assign(moves, experiment.equipment.pipettes) catch e {
    fail unmeasurable.refusal(experiment, wells, e.transfer)
  }

  tip_counts = tips.count(steps, experiment.equipment.pipettes.size)
  unvouched = vouching.unvouched(wells, moves)
  PlatePlan { share, laid_out: proof_only(laid_out), wells, steps, tip_counts, unvouched }
}

proof fn empty_wells_get_nothing(experiment: Experiment, wells: [Reaction?], moves: [Transfer]) {
  require liquids.fills_wells(experiment, wells, moves)
  claim every transfer in moves {
    if transfer.to is :well(well) and well < wells.size { wells[well] is not none }
  }
}

// Finds the tubes of mix whose contamination a recipe's blanks wouldn't show. It only looks at the
// transfers, so it doesn't depend on how the blanks were shared out.
import ./layout { Reaction }
import ./transfers { Target, Transfer }

// A recipe's use of one tube of mix.
pub data TubeUse { recipe: Size, tube: Size }

// Whether some of a tube gets into a well or another tube, directly or through other mixes.
pub spec fn reaches(moves: [Transfer], tube: Size, vessel: Target) -> Bool {
  last = moves.last() else return false
  earlier = moves[..moves.size - 1]
  reaches(earlier, tube, vessel)
    or (last.to == vessel
      and last.from is :reagent(:mix(source))
      and (source == tube or reaches(earlier, tube, :mix(source))))
}

// Whether the tube is pipetted into a sample's well of the recipe.
pub spec fn fills_a_sample(wells: [Reaction?], moves: [Transfer], used: TubeUse) -> Bool {
  any transfer in moves {
    transfer.from == :reagent(:mix(used.tube))
      and transfer.to is :well(well)
      and wells.get(well) is some(some(reaction))
      and reaction.recipe == used.recipe
      and reaction.subject is :sample(_)
  }
}

pub spec fn reaches_a_blank(wells: [Reaction?], moves: [Transfer], used: TubeUse) -> Bool {
  any well: Size {
    wells.get(well) is some(some(reaction))
      and reaction.recipe == used.recipe
      and reaction.subject is :blank(_)
      and reaches(moves, used.tube, :well(well))
  }
}

pub fn unvouched(wells: [Reaction?], moves: [Transfer]) -> Set<TubeUse> {
  claim every used: TubeUse {
    result.has(used)
      == (fills_a_sample(wells, moves, used) and not reaches_a_blank(wells, moves, used))
  }

  used_for_samples(wells, moves).difference(vouched(wells, moves))
}

fn used_for_samples(wells: [Reaction?], moves: [Transfer]) -> Set<TubeUse> {
  claim every used: TubeUse { result.has(used) == fills_a_sample(wells, moves, used) }

  var found = Set<TubeUse>()
  for transfer in moves {
    if transfer.from is :reagent(:mix(tube))
        and transfer.to is :well(well)
        and wells[well] is some(reaction)
        and reaction.subject is :sample(_) {
      found.add(TubeUse { recipe: reaction.recipe, tube })
    }
  }

  found
}

fn vouched(wells: [Reaction?], moves: [Transfer]) -> Set<TubeUse> {
  claim every used: TubeUse { result.has(used) == reaches_a_blank(wells, moves, used) }

  traces = trace_tubes(moves)
  var found = Set<TubeUse>()
  for well, assigned in wells {
    invariant every used: TubeUse {
      found.has(used) == reaches_a_blank(wells[..well], moves, used)
    }

    if assigned is some(reaction)
        and reaction.subject is :blank(_)
        and traces.get(:well(well)) is some(tubes) {
      found.extend(tubes.keys().map(tube => TubeUse { recipe: reaction.recipe, tube }))
    }
  }

  found
}

// The tubes of mix that have reached each well and tube.
type Traces = Map<Target, Set<Size>>

spec fn follows(traces: Traces, moves: [Transfer]) -> Bool {
  every vessel: Target {
    every tube: Size {
      (traces.get(vessel) is some(tubes) and tubes.has(tube)) == reaches(moves, tube, vessel)
    }
  }
}

fn trace_tubes(moves: [Transfer]) -> Traces {
  claim follows(result, moves)

  var traces: Traces = Map()
  for at, transfer in moves {
    invariant follows(traces, moves[..at])

    :reagent(:mix(source)) = transfer.from else continue
    var carried = Set.of([source])
    if traces.get(:mix(source)) is some(inner) { carried.add_all(inner) }
    traces.get_or_insert(transfer.to, Set()).add_all(carried)
  }

  traces
}

// Lists what's moved where, in the order that it's done at the bench.
import ./experiment { Experiment }
import ./layout { Reaction }
import ./volume { Amount }

// A tube that holds no sample. In a finished plan, the tubes of mix are numbered from 0, in the
// order that they're made.
pub type Reagent = ingredient(Size) | mix(Size)

// Nothing is ever drawn from a well, and nothing is ever added to an ingredient or a sample.
pub type Source = reagent(Reagent) | sample(Size)
pub type Target = mix(Size) | well(Size)

pub data Transfer { from: Source, to: Target, volume: Amount }

// A transfer that can't involve a sample.
pub data Fill { from: Reagent, to: Target, volume: Amount }

// If the transfer moves a sample, it's into a well that's assigned to that very sample.
pub spec fn keeps_samples_apart(transfer: Transfer, wells: [Reaction?]) -> Bool {
  :sample(sample) = transfer.from else return true
  transfer.to is :well(well)
    and wells.get(well) is some(some(reaction))
    and reaction.subject == :sample(sample)
}

// Returns the fills, then the blanks' stand-ins, and then the samples, with the controls last.
pub fn list(experiment: Experiment, wells: [Reaction?], fills: [Fill]) -> List<Transfer> {
  claim every transfer in result { keeps_samples_apart(transfer, wells) }

  // No sample is opened until every reagent is in place.
  claim every at in 1..result.size {
    if result[at - 1].from is :sample(_) { result[at].from is :sample(_) }
  }

  var reagents =
    fills.map(fill => Transfer { from: :reagent(fill.from), to: fill.to, volume: fill.volume })
  var samples = List<Transfer>()
  for well, assigned in wells {
    reaction = assigned else continue
    volume = experiment.recipes[reaction.recipe].sample_volume
    match reaction.subject {
      :blank(stand_in) =>
        reagents.push(Transfer { from: :reagent(:ingredient(stand_in)), to: :well(well), volume })
      :sample(sample) => samples.push(Transfer { from: :sample(sample), to: :well(well), volume })
    }
  }

  // Each sample's tube is then opened only once.
  samples.sort_by(transfer => if transfer.from is :sample(sample) {
    (experiment.purpose_of(:sample(sample)) == :control, sample)
  } else {
    never
  })

  reagents + samples
}

pub spec fn makes_tubes_in(moves: [Transfer], first: Int, end: Int) -> Bool {
  every transfer in moves {
    if transfer.to is :mix(tube) { first <= tube < end }
  }
}

// Numbers a plate's tubes of mix in the order that they're made, with no gaps, to follow those of
// the plates before it. Returns the next free number.
pub fn number_tubes_from(edit moves: [Transfer], first: Size) -> Size {
  claim first <= result and makes_tubes_in(moves, first, result)

  // Each sample still goes in the same well.
  claim every at, transfer in moves {
    before = (old moves)[at]
    if transfer.from is :sample(_) {
      transfer.from == before.from and (before.to is :mix(_) or transfer.to == before.to)
    }
  }

  // No volume changes, and no source but a mix's number.
  claim every at, transfer in moves {
    before = (old moves)[at]
    transfer.volume == before.volume
      and if before.from is :reagent(:mix(_)) {
        transfer.from is :reagent(:mix(_))
      } else {
        transfer.from == before.from
      }
  }

  var numbers = Map<Size, Size>()
  for edit transfer in moves {
    if transfer.from is :reagent(:mix(tube)) { transfer.from = :reagent(:mix(numbers[tube])) }
    if transfer.to is :mix(tube) {
      transfer.to = :mix(numbers.get_or_insert(tube, first + numbers.size))
    }
  }

  first + numbers.size
}

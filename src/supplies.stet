// Works out how much of each ingredient and sample a plan needs, and whether there's enough.
import ./experiment { Experiment, Stock }
import ./syntax { Mistake }
import ./transfers { Source, Transfer }
import ./volume { Volume }

// A tube that the plan draws from, and how much it draws in all.
pub data Supply { stock: Stock, drawn: Volume }

// The least that the tube can start with.
pub fn Supply.needed(self) -> Volume { @drawn + @stock.unusable }

// The total that's drawn from a tube, in hundredths of a microliter.
spec fn total_drawn(moves: [Transfer], source: Source) -> Int {
  moves.sum(transfer => if transfer.from == source { transfer.volume.units } else { 0 })
}

// Whether a tube whose contents are given is drawn from, and left with less than it has to keep.
spec fn is_overdrawn(stock: Stock, drawn: Int) -> Bool {
  drawn > 0 and stock.has is some(has) and has.units - drawn < stock.unusable.units
}

pub spec fn overdraws_nothing(experiment: Experiment, moves: [Transfer]) -> Bool {
  (every at, stock in experiment.ingredients {
    not is_overdrawn(stock, total_drawn(moves, :reagent(:ingredient(at))))
  })
    and every at, stock in experiment.samples {
      not is_overdrawn(stock, total_drawn(moves, :sample(at)))
    }
}

// Lists the tubes that are drawn from. If any are short, it fails and names them all.
pub fn list(experiment: Experiment, moves: [Transfer]) -> List<Supply> {
  claim succeeds == overdraws_nothing(experiment, moves)

  ingredients = List.filled_by(experiment.ingredients.size, at => Supply {
    stock: experiment.ingredients[at],
    drawn: drawn_from(moves, :reagent(:ingredient(at))),
  })

  samples = List.filled_by(experiment.samples.size, at => Supply {
    stock: experiment.samples[at],
    drawn: drawn_from(moves, :sample(at)),
  })

  if ingredients.any(supply => supply.is_short()) or samples.any(supply => supply.is_short()) {
    fail shortage(ingredients + samples)
  }

  (ingredients + samples).filter(supply => supply.drawn > 0)
}

fn drawn_from(moves: [Transfer], source: Source) -> Volume {
  claim result.units == total_drawn(moves, source)

  var drawn: Volume = 0
  for transfer in moves {
    if transfer.from == source { drawn += transfer.volume }
  }

  drawn
}

fn Supply.is_short(self) -> Bool { @drawn > 0 and @stock.has is some(has) and has < @needed() }

fn shortage(supplies: [Supply]) -> Mistake {
  var message = "there isn't enough in these tubes:"
  for supply in supplies {
    if supply.is_short() and supply.stock.has is some(has) {
      message.add("\n  {supply.stock.name} has {volume.show(has)}")
      message.add(", but needs {volume.show(supply.needed())}")
      message.add(
        " ({volume.show(supply.drawn)} drawn, {volume.show(supply.stock.unusable)} unusable)"
      )
    }
  }

  Mistake { line: none, message }
}

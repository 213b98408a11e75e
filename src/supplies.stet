// Works out how much of each ingredient and sample a plan needs, and whether there's enough.
import ./experiment { Experiment, Stock }
import ./syntax { Mistake }
import ./transfers { Source, Transfer }
import ./volume { Volume }

// A tube that the plan draws from, how much it draws in all, and the least that it can start with.
pub data Supply { stock: Stock, drawn: Volume, needed: Volume }

fn Supply.new(stock: Stock, drawn: Volume) -> Supply {
  Supply { stock, drawn, needed: drawn + stock.unusable }
}

// The total that's drawn from a tube, in hundredths of a microliter.
spec fn total_drawn(moves: [Transfer], source: Source) -> Int {
  moves.sum(transfer => if transfer.from == source { transfer.volume.units } else { 0 })
}

// No more is drawn from any ingredient or sample than the `others` draw.
pub spec fn draws_no_more(moves: [Transfer], others: [Transfer]) -> Bool {
  every source: Source {
    source is :reagent(:mix(_)) or total_drawn(moves, source) <= total_drawn(others, source)
  }
}

// Whether a tube whose contents are given is drawn from, and left with less than it has to keep.
spec fn is_overdrawn(stock: Stock, drawn: Int) -> Bool {
  drawn > 0 and stock.has is some(has) and has.units - drawn < stock.unusable.units
}

pub spec fn overdraws_nothing(experiment: Experiment, moves: [Transfer]) -> Bool {
  (every at, stock in experiment.ingredients {
    not is_overdrawn(stock, total_drawn(moves, :reagent(:ingredient(at))))
  })
    and every at, stock in experiment.samples {
      not is_overdrawn(stock, total_drawn(moves, :sample(at)))
    }
}

// Whether a tube that starts with what's `needed` is left with just its unusable remainder.
spec fn is_just_enough(supply: Supply, stock: Stock, drawn: Int) -> Bool {
  supply.stock == stock
    and supply.drawn.units == drawn
    and supply.needed.units - drawn == stock.unusable.units
}

// Whether or not its contents are given, each tube that's drawn from is listed with what it needs.
pub spec fn covers_every_draw(listed: [Supply], experiment: Experiment, moves: [Transfer]) -> Bool {
  (every at, stock in experiment.ingredients {
    drawn = total_drawn(moves, :reagent(:ingredient(at)))
    drawn == 0 or any supply in listed { is_just_enough(supply, stock, drawn) }
  })
    and every at, stock in experiment.samples {
      drawn = total_drawn(moves, :sample(at))
      drawn == 0 or any supply in listed { is_just_enough(supply, stock, drawn) }
    }
}

// Each line of the list is right for one of the experiment's tubes.
pub spec fn lists_nothing_else(
  listed: [Supply],
  experiment: Experiment,
  moves: [Transfer],
) -> Bool {
  every supply in listed {
    (any at, stock in experiment.ingredients {
      is_just_enough(supply, stock, total_drawn(moves, :reagent(:ingredient(at))))
    })
      or any at, stock in experiment.samples {
        is_just_enough(supply, stock, total_drawn(moves, :sample(at)))
      }
  }
}

// Lists the tubes that are drawn from. If any are short, it fails and names them all.
pub fn list(experiment: Experiment, moves: [Transfer]) -> List<Supply> {
  claim succeeds == overdraws_nothing(experiment, moves)
  claim if succeeds { covers_every_draw(result, experiment, moves) }
  claim if succeeds { lists_nothing_else(result, experiment, moves) }

  totals = add_up(moves)
  ingredients = List.filled_by(
    experiment.ingredients.size,
    at => Supply(experiment.ingredients[at], drawn_from(totals, :reagent(:ingredient(at)))),
  )

  samples = List.filled_by(
    experiment.samples.size,
    at => Supply(experiment.samples[at], drawn_from(totals, :sample(at))),
  )

  if ingredients.any(supply => supply.is_short()) or samples.any(supply => supply.is_short()) {
    fail shortage(ingredients + samples)
  }

  (ingredients + samples).filter(supply => supply.drawn > 0)
}

pub fn draws_more(moves: [Transfer], others: [Transfer]) -> Bool {
  claim result != draws_no_more(moves, others)

  limits = add_up(others)
  add_up(moves)
    .any((source, drawn) => source is not :reagent(:mix(_)) and drawn > drawn_from(limits, source))
}

// How much is drawn from each tube that's used.
type Totals = Map<Source, Volume>

fn drawn_from(totals: Totals, source: Source) -> Volume { totals.get(source) else 0 }

fn add_up(moves: [Transfer]) -> Totals {
  claim every source: Source {
    drawn_from(result, source).units == total_drawn(moves, source)
  }

  var totals: Totals = Map()
  for at, transfer in moves {
    invariant every source: Source {
      drawn_from(totals, source).units == total_drawn(moves[..at], source)
    }

    totals.get_or_insert(transfer.from, 0) += transfer.volume
  }

  totals
}

fn Supply.is_short(self) -> Bool { @drawn > 0 and @stock.has is some(has) and has < @needed }

fn shortage(supplies: [Supply]) -> Mistake {
  var message = "there isn't enough in these tubes:"
  for supply in supplies {
    if supply.is_short() and supply.stock.has is some(has) {
      message.add("\n  {supply.stock.name} has {volume.show(has)}")
      message.add(", but needs {volume.show(supply.needed)}")
      message.add(
        " ({volume.show(supply.drawn)} drawn, {volume.show(supply.stock.unusable)} unusable)"
      )
    }
  }

  Mistake { line: none, message }
}

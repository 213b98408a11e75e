// Turns transfers into steps, by giving each one its strokes and its tips.
//
// A tip is taken to touch everything in the tube that it draws from, and everything in the tube or
// well that it empties into. So it's only used again after it has put a reagent in an empty one.
import ./pipettes { Pipette, Strokes }
import ./transfers { Target, Transfer }

// Tips are numbered from 1, as they're taken. A step makes all its strokes with one tip, or else
// takes a new one for each.
pub data Step { transfer: Transfer, strokes: Strokes, first_tip: Int, last_tip: Int }

pub data Unmeasurable { transfer: Transfer }

// Whether a step moves a sample, or enters a well that already has one.
pub spec fn touches_sample(steps: [Step], at: Int) -> Bool {
  require 0 <= at < steps.size

  any source in 0..at + 1 {
    steps[source].transfer.from is :sample(_) and steps[source].transfer.to == steps[at].transfer.to
  }
}

// Whether each of a step's tips makes one stroke, and is never used again.
pub spec fn discards_tips(steps: [Step], at: Int) -> Bool {
  require 0 <= at < steps.size

  steps[at].last_tip - steps[at].first_tip + 1 == steps[at].strokes.count
    and every later in at + 1..steps.size { steps[later].first_tip > steps[at].last_tip }
}

// Whether a step's target has had nothing put in it yet.
spec fn finds_empty(steps: [Step], at: Int) -> Bool {
  require 0 <= at < steps.size

  every earlier in 0..at { steps[earlier].transfer.to != steps[at].transfer.to }
}

// A tip that has touched a sample enters nothing else.
pub spec fn discards_sample_tips(steps: [Step]) -> Bool {
  every at in 0..steps.size {
    if touches_sample(steps, at) { discards_tips(steps, at) }
  }
}

// A tip that has touched anything but its own reagent enters nothing else.
pub spec fn discards_soiled_tips(steps: [Step]) -> Bool {
  every at in 0..steps.size {
    if steps[at].transfer.from is :sample(_) or not finds_empty(steps, at) {
      discards_tips(steps, at)
    }
  }
}

// A tip that's kept stays with one source and one pipette.
pub spec fn keeps_tips_to_one_source(steps: [Step]) -> Bool {
  every at in 0..steps.size {
    every earlier in 0..at {
      if steps[at].first_tip <= steps[earlier].last_tip {
        steps[earlier].transfer.from == steps[at].transfer.from
          and steps[earlier].strokes.pipette == steps[at].strokes.pipette
      }
    }
  }
}

pub fn assign(transfers: [Transfer], available: [Pipette]) -> List<Step> {
  claim if succeeds { result.map(step => step.transfer) == transfers }
  claim if succeeds { discards_sample_tips(result) }
  claim if succeeds {
    discards_soiled_tips(result) and keeps_tips_to_one_source(result)
  }

  claim if succeeds {
    every step in result {
      pipettes.delivers(step.strokes, available, step.transfer.volume)
    }
  }

  var steps = List<Step>(), filled = Set<Target>(), tips_taken = 0, is_tip_clean = false
  for transfer in transfers {
    invariant every step in steps { filled.has(step.transfer.to) and step.last_tip <= tips_taken }
    invariant every at in 0..steps.size {
      if is_tip_clean and steps[at].last_tip == tips_taken {
        steps[at].transfer.from == steps[steps.size - 1].transfer.from
          and steps[at].strokes.pipette == steps[steps.size - 1].strokes.pipette
          and steps[at].transfer.from is :reagent(_)
          and finds_empty(steps, at)
      }
    }

    invariant discards_soiled_tips(steps)

    strokes = pipettes.measure(available, transfer.volume) else fail Unmeasurable { transfer }
    keeps_tip = is_tip_clean
      and steps.last() is some(previous)
      and previous.transfer.from == transfer.from
      and previous.strokes.pipette == strokes.pipette

    is_tip_clean = transfer.from is :reagent(_) and not filled.has(transfer.to)

    filled.add(transfer.to)
    first_tip = if keeps_tip { tips_taken } else { tips_taken + 1 }
    tips_taken = if is_tip_clean { first_tip } else { first_tip + strokes.count - 1 }
    steps.push(Step { transfer, strokes, first_tip, last_tip: tips_taken })
  }

  steps
}

// The number of tips that each pipette takes.
pub fn count(steps: [Step], pipette_count: Size) -> List<Int> {
  var counts = List.filled(pipette_count, 0), tips_taken = 0
  for step in steps {
    counts[step.strokes.pipette] += step.last_tip - tips_taken
    tips_taken = step.last_tip
  }

  counts
}

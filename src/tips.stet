// Turns transfers into steps, by giving each one its strokes and its tips.
//
// A tip is taken to touch everything in the tube that it draws from, and everything in the tube or
// well that it empties into. So it's only used again after it has put a reagent in an empty one.
part proofs/tips

import ./pipettes { Pipette, Strokes }
import ./transfers { Target, Transfer }

// Tips are numbered from 1, as they're taken. A step makes all its strokes with one tip, or else
// takes a new one for each.
pub data Step { transfer: Transfer, strokes: Strokes, first_tip: Int, last_tip: Int }

pub data Unmeasurable { transfer: Transfer }

// Whether a step moves a sample, or enters a well that already has one.
pub spec fn touches_sample(steps: [Step], at: Int) -> Bool {
  require 0 <= at < steps.size

  any source in 0..at + 1 {
    steps[source].transfer.from is :sample(_) and steps[source].transfer.to == steps[at].transfer.to
  }
}

// Whether each of a step's tips makes one stroke, and is never used again.
pub spec fn discards_tips(steps: [Step], at: Int) -> Bool {
  require 0 <= at < steps.size

  steps[at].last_tip - steps[at].first_tip + 1 == steps[at].strokes.count
    and every later in at + 1..steps.size { steps[later].first_tip > steps[at].last_tip }
}

// Whether a step's target has had nothing put in it yet.
spec fn finds_empty(steps: [Step], at: Int) -> Bool {
  require 0 <= at < steps.size

  every earlier in 0..at { steps[earlier].transfer.to != steps[at].transfer.to }
}

// A tip that has touched a sample enters nothing else.
pub spec fn discards_sample_tips(steps: [Step]) -> Bool {
  every at in 0..steps.size {
    if touches_sample(steps, at) { discards_tips(steps, at) }
  }
}

// A tip that has touched anything but its own reagent enters nothing else.
pub spec fn discards_soiled_tips(steps: [Step]) -> Bool {
  every at in 0..steps.size {
    if steps[at].transfer.from is :sample(_) or not finds_empty(steps, at) {
      discards_tips(steps, at)
    }
  }
}

// A tip that's kept stays with one source and one pipette.
pub spec fn keeps_tips_to_one_source(steps: [Step]) -> Bool {
  every at in 0..steps.size {
    every earlier in 0..at {
      if steps[at].first_tip <= steps[earlier].last_tip {
        steps[earlier].transfer.from == steps[at].transfer.from
          and steps[earlier].strokes.pipette == steps[at].strokes.pipette
      }
    }
  }
}

// The number of the last tip that's taken.
pub spec fn last_taken(steps: [Step]) -> Int { steps.last()?.last_tip else 0 }

// Each step starts with the next tip, or else keeps the one that's on its pipette.
pub spec fn takes_tips_in_order(steps: [Step]) -> Bool {
  every at, step in steps {
    before = if at == 0 { 0 } else { steps[at - 1].last_tip }
    is_kept =
      at > 0 and step.first_tip == before and steps[at - 1].strokes.pipette == step.strokes.pipette
    1 <= step.first_tip <= step.last_tip and (is_kept or step.first_tip == before + 1)
  }
}

spec fn is_used_on(steps: [Step], pipette: Int, tip: Int) -> Bool {
  any step in steps {
    step.strokes.pipette == pipette and step.first_tip <= tip <= step.last_tip
  }
}

// Each pipette's count is the number of different tips that its steps use, and the counts add up to
// all the tips that are taken.
pub spec fn counts_every_tip(counts: [Int], steps: [Step]) -> Bool {
  (every step in steps { 1 <= step.first_tip <= step.last_tip <= last_taken(steps) })
    and counts.sum() == last_taken(steps)
    and every pipette, counted in counts {
      counted == used_among(steps, pipette, last_taken(steps))
    }
}

// How many of the tips from 1 to `last` are used on a pipette.
spec fn used_among(steps: [Step], pipette: Int, last: Int) -> Int {
  if last <= 0 { return 0 }
  used_among(steps, pipette, last - 1) + (if is_used_on(steps, pipette, last) { 1 } else { 0 })
}

pub fn assign(transfers: [Transfer], available: [Pipette]) -> List<Step> {
  claim succeeds
    == every transfer in transfers { pipettes.is_measurable(available, transfer.volume) }
  claim if succeeds { takes_tips_in_order(result) }
  claim if succeeds { result.map(step => step.transfer) == transfers }
  claim if succeeds { discards_sample_tips(result) }
  claim if succeeds {
    discards_soiled_tips(result) and keeps_tips_to_one_source(result)
  }

  claim if succeeds {
    every step in result {
      pipettes.delivers(step.strokes, available, step.transfer.volume)
    }
  }

  var steps = List<Step>(), filled = Set<Target>(), tips_taken = 0, is_tip_clean = false
  for transfer in transfers {
    invariant every step in steps { filled.has(step.transfer.to) and step.last_tip <= tips_taken }
    invariant every at in 0..steps.size {
      if is_tip_clean and steps[at].last_tip == tips_taken {
        steps[at].transfer.from == steps[steps.size - 1].transfer.from
          and steps[at].strokes.pipette == steps[steps.size - 1].strokes.pipette
          and steps[at].transfer.from is :reagent(_)
          and finds_empty(steps, at)
      }
    }

    invariant discards_soiled_tips(steps)
    invariant takes_tips_in_order(steps) and tips_taken == last_taken(steps)

    strokes = pipettes.measure(available, transfer.volume) else fail Unmeasurable { transfer }
    keeps_tip = is_tip_clean
      and steps.last() is some(previous)
      and previous.transfer.from == transfer.from
      and previous.strokes.pipette == strokes.pipette

    is_tip_clean = transfer.from is :reagent(_) and not filled.has(transfer.to)

    filled.add(transfer.to)
    first_tip = if keeps_tip { tips_taken } else { tips_taken + 1 }
    tips_taken = if is_tip_clean { first_tip } else { first_tip + strokes.count - 1 }
    steps.push(Step { transfer, strokes, first_tip, last_tip: tips_taken })
  }

  steps
}

// The number of tips that each pipette takes.
pub fn count(steps: [Step], pipette_count: Size) -> List<Int> {
  proved require takes_tips_in_order(steps)
  claim result.size == pipette_count and counts_every_tip(result, steps)

  var counts = List.filled(pipette_count, 0), tips_taken = 0
  for at, step in steps {
    invariant tips_taken == last_taken(steps[..at]) and counts.sum() == tips_taken
    invariant every pipette, counted in counts { counted == used_among(steps, pipette, tips_taken) }

    prove every pipette in 0..pipette_count {
      used_among(steps, pipette, step.last_tip)
        == used_among(steps, pipette, tips_taken)
          + (if pipette == step.strokes.pipette { step.last_tip - tips_taken } else { 0 })
    } by {
      adds_its_new_tips(steps, at, pipette, step.last_tip)
    }

    counts[step.strokes.pipette] += step.last_tip - tips_taken
    tips_taken = step.last_tip
  }

  counts
}

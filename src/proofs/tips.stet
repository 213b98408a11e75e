// Lemmas for the tip count.
part of tips

// A tip that's shared by two steps is the earlier one's last, and stays on its pipette.
proof fn never_goes_back(steps: [Step]) {
  require takes_tips_in_order(steps)
  claim every at, step in steps {
    every earlier in 0..at {
      steps[earlier].last_tip <= step.first_tip
        and (steps[earlier].last_tip < step.first_tip
          or steps[earlier].strokes.pipette == step.strokes.pipette)
    }
  }

  if steps.size > 0 { never_goes_back(steps[..steps.size - 1]) }
}

// The tips that a step takes, up to `last`, are used on its pipette and on no other.
proof fn adds_its_new_tips(steps: [Step], at: Int, pipette: Int, last: Int) {
  require takes_tips_in_order(steps), 0 <= at < steps.size
  require last_taken(steps[..at]) <= last <= steps[at].last_tip
  claim used_among(steps, pipette, last)
    == used_among(steps, pipette, last_taken(steps[..at]))
      + (if pipette == steps[at].strokes.pipette { last - last_taken(steps[..at]) } else { 0 })
  decreases last

  never_goes_back(steps)
  if last > last_taken(steps[..at]) { adds_its_new_tips(steps, at, pipette, last - 1) }
}

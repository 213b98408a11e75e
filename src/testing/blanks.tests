// Checks that the blanks of a finished plate would show a contaminated tube of mix. Like the bench,
// this calls none of the program's code.
import ./bench { Bench, Lab }
import ./refusals
import ./surveys { Recipe, WantedWell }

// The names of one recipe's wells.
data Wells { recipe: Recipe, samples: List<Text> = [], blanks: List<Text> = [] }

// A tube that's pipetted into a sample's well has to reach a blank of that recipe, unless there are
// too few blanks or no tube of its mix could serve two wells. Returns the warnings that are due.
// If the plan `is_kept` from before a withdrawal, its blanks were shared out, and are judged,
// there.
pub fn check(finished: Bench, lab: Lab, plate: Map<Text, WantedWell>, is_kept: Bool) -> List<Text> {
  var by_recipe = Map<Text, Wells>()
  for name, well in plate {
    edit wells = by_recipe.get_or_insert(well.recipe.name, Wells { recipe: well.recipe })
    if well.is_blank { wells.blanks.push(name) } else { wells.samples.push(name) }
  }

  var expected = List<Text>()
  for name, wells in by_recipe {
    if wells.blanks.is_empty() {
      expected.push("recipe '{name}' has no blank")
      continue
    }

    for tube, _ in finished.promised {
      if count_filled(finished, tube, wells.samples) == 0 { continue }
      if wells.blanks.any(blank => reaches(finished, tube, blank)) { continue }
      expect is_kept
        or serves_only_one(finished, lab, tube, wells.recipe)
        or wells.blanks.all(blank => is_needed_elsewhere(finished, blank, tube, wells))
      expected.push("recipe '{name}' has no blank from {tube}")
    }
  }

  expected
}

// Whether any recipe is said to have more tubes without a blank than the earlier warnings said.
pub fn has_more_tubes_without(warnings: [Text], earlier: [Text]) -> Bool {
  warnings.any(warning => {
    (recipe, some(_)) = warning.cut_text(" from mix") else return false
    start = "{recipe} from mix"
    warnings.count(other => other.starts_with(start))
      > earlier.count(other => other.starts_with(start))
  })
}

// How many of these wells a tube was pipetted into.
fn count_filled(finished: Bench, tube: Str, wells: [Text]) -> Int {
  wells.count(well => finished.vessels[well].mixes.has(tube))
}

fn reaches(finished: Bench, tube: Str, vessel: Str) -> Bool {
  finished.vessels[vessel].mixes.any(mix => mix == tube or reaches(finished, tube, mix))
}

// Whether a tube serves a single well, and no tube of the same ingredients could serve two.
fn serves_only_one(finished: Bench, lab: Lab, tube: Str, recipe: Recipe) -> Bool {
  volumes = finished.vessels[tube].liquids.keys().map(liquid => recipe.doses[liquid])
  finished.vessels[tube].given_to_wells == volumes.sum()
    and not refusals.can_premix(lab, volumes, wells: 2)
}

// Whether a blank gets some of this tube's ingredients from another tube that fills the recipe's
// samples, and is that tube's only blank.
fn is_needed_elsewhere(finished: Bench, blank: Str, tube: Str, wells: Wells) -> Bool {
  finished.vessels[blank].mixes.any(
    other => finished.vessels[other].liquids.any(
      (liquid, _) => finished.vessels[tube].liquids.has(liquid)
    )
      and count_filled(finished, other, wells.samples) > 0
      and count_filled(finished, other, wells.blanks) == 1
  )
}

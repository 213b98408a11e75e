// Checks that a "no pipette can measure" refusal is true, by trying every way that it could be
// wrong. Like the bench, this calls none of the program's code.
import ./bench { Lab }
import ./surveys { WantedWell }

fn can_move(lab: Lab, volume: Int) -> Bool {
  // With more strokes than this, one of them would be too small.
  lab.pipettes.any((_, (least, most)) => volume <= most * (volume / least))
}

// Whether a tube of these volumes can be made at some size, and then supply this many wells.
pub fn can_premix(lab: Lab, volumes: [Int], wells: Int) -> Bool {
  portion = volumes.sum()
  if volumes.size < 2 or not can_move(lab, portion) { return false }
  any portions in 1..=lab.tube_capacity / portion {
    ((portions - wells) * portion - lab.unusable) * 100 >= wells * portion * lab.spare_percent
      and volumes.all(volume => can_move(lab, volume * portions))
  }
}

// Every way to split some volumes into those that are mixed and those that aren't.
fn splits(volumes: [Int]) -> List<(List<Int>, List<Int>)> {
  first = volumes.first() else return [([], [])]
  rest = splits(volumes[1..])
  rest.map(((mixed, alone)) => (mixed + [first], copy alone))
    + rest.map(((mixed, alone)) => (copy mixed, alone + [first]))
}

// Whether a well can get these volumes directly, or with some of them in one mix.
fn can_supply(lab: Lab, volumes: [Int]) -> Bool {
  splits(volumes).any(
    ((mixed, alone)) => alone.all(volume => can_move(lab, volume))
      and (mixed.is_empty() or can_premix(lab, mixed, wells: 1))
  )
}

pub fn check(message: Str, lab: Lab, wanted: [WantedWell]) {
  rest = message.strip_prefix("no pipette can measure ") else panic("another refusal: {message}")
  [what, recipe_name, excuse] = rest.split('\'').list() else panic("no recipe: {message}")
  [amount, "µL", "of", liquid, "for", "recipe"] =
    what.words().list() else panic("no liquid: {message}")
  volume = bench.hundredths(amount)
  wells = wanted.filter(well => well.recipe.name == recipe_name)
  expect not wells.is_empty() and not can_move(lab, volume)

  recipe = wells[0].recipe
  is_dose = recipe.doses.get(liquid) == volume
  if excuse.is_empty() {
    // What takes the sample's place can't be premixed, so that volume alone rules the recipe out.
    expect volume == recipe.sample and (is_dose or wells.any(well => well.subject == liquid))
    return
  }

  expect is_dose and not can_supply(lab, recipe.doses.values())
  if excuse == ", and no way was found to premix it" { return }

  // There's something to mix it with. But whichever that is, a tube can't hold an amount of it that
  // can be measured.
  expect excuse == ", even in a mix that fills a tube" and recipe.doses.size > 1
  for other, partner in recipe.doses {
    if other == liquid { continue }
    for portions in 1..=lab.tube_capacity / (volume + partner) {
      expect not can_move(lab, volume * portions)
    }
  }
}

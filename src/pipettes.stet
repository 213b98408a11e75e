// Chooses a pipette for a volume, and splits the volume into strokes that are within its limits.
import ./volume { Amount, Volume }

pub data Pipette { name: Text, least: Amount, most: Amount } where least <= most

// How one volume is moved: in `count` strokes of `each`, of which `larger` hold 0.01 µL more.
pub data Strokes { pipette: Size, count: Int, each: Volume, larger: Int }

// Whether the strokes add up to the volume, with each one inside their pipette's limits.
pub spec fn delivers(strokes: Strokes, pipettes: [Pipette], volume: Volume) -> Bool {
  pipette = pipettes.get(strokes.pipette) else return false
  fullest = if strokes.larger > 0 { strokes.each.units + 1 } else { strokes.each.units }

  0 <= strokes.larger < strokes.count
    and strokes.each.units * strokes.count + strokes.larger == volume.units
    and pipette.least <= strokes.each
    and fullest <= pipette.most.units
}

// Whether some `count` strokes of this pipette, equal or not, could add up to the volume.
pub spec fn can_total(pipette: Pipette, count: Int, volume: Volume) -> Bool {
  pipette.least.units * count <= volume.units <= pipette.most.units * count
}

// Whether any of these pipettes could move the volume, in any number of strokes.
pub spec fn is_measurable(pipettes: [Pipette], volume: Volume) -> Bool {
  any pipette in pipettes {
    any count: Int { can_total(pipette, count, volume) }
  }
}

pub proof fn delivered_is_measurable(strokes: Strokes, pipettes: [Pipette], volume: Volume) {
  require delivers(strokes, pipettes, volume)
  claim is_measurable(pipettes, volume)

  prove can_total(pipettes[strokes.pipette], strokes.count, volume)
}

// Returns the fewest strokes in which this pipette can move the volume, or none if it can't.
fn Pipette.fewest_strokes(self, volume: Amount) -> Int? {
  claim if result is some(count) { count > 0 and can_total(self, count, volume) }
  claim every count: Int {
    if can_total(self, count, volume) { result is some(fewest) and fewest <= count }
  }

  count = volume.units.ceil_div(@most.units)
  if @least * count <= volume { count } else { none }
}

// Returns none if no pipette can move the volume. Of those that need the fewest strokes, this
// chooses the smallest, since it's the most accurate.
pub fn measure(pipettes: [Pipette], volume: Amount) -> Strokes? {
  claim if result is some(strokes) { delivers(strokes, pipettes, volume) }

  claim (result is not none) == is_measurable(pipettes, volume)

  // A volume is only refused if no pipette can move it, and no pipette takes fewer strokes.
  claim every pipette in pipettes {
    every count: Int {
      if can_total(pipette, count, volume) { result is some(strokes) and strokes.count <= count }
    }
  }

  // No smaller pipette could do it in as few.
  claim if result is some(strokes) {
    every pipette in pipettes {
      if can_total(pipette, strokes.count, volume) {
        pipettes[strokes.pipette].most <= pipette.most
      }
    }
  }

  var best: Strokes? = none
  for at, pipette in pipettes {
    count = pipette.fewest_strokes(volume) else continue
    if best is some(other)
        and (other.count, pipettes[other.pipette].most) <= (count, pipette.most) {
      continue
    }

    each = Volume.units(volume.units / count)
    best = Strokes { pipette: at, count, each, larger: volume.units % count }
  }

  best
}

pub fn can_measure(pipettes: [Pipette], volume: Amount) -> Bool {
  claim result == is_measurable(pipettes, volume)

  pipettes.any(pipette => pipette.fewest_strokes(volume) is not none)
}

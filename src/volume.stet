// Volumes of liquid. They're exact, so that "exactly its recipe's volume" needs no tolerance.

// Microliters, to two decimal places.
pub type Volume = Decimal(2)

// One liter is far more than any tube holds, and it keeps the product of two volumes in an Int.
pub const largest: Volume = 1_000_000

// A volume that a tube can hold, or that a pipette can move.
pub type Amount = Volume where 0 < it <= largest

// Both the micro sign and the Greek letter are listed, since they look the same.
const microliters: List<Text> = ["uL", "ul", "\u{b5}L", "\u{b5}l", "\u{3bc}L", "\u{3bc}l"]
const milliliters: List<Text> = ["mL", "ml"]

// With five places, its smallest step is the same as a Volume's.
type Milliliters = Decimal(5)

// Returns none for an unknown unit, or a volume that's negative, too large or too finely divided.
pub fn parse(number: Str, unit: Str) -> Volume? {
  claim if result is some(volume) { 0 <= volume <= largest }

  volume = if microliters.has(unit) {
    try Volume.read(number)
  } else if milliliters.has(unit) {
    Volume.units((try Milliliters.read(number)).units)
  } else {
    return none
  }

  if 0 <= volume <= largest { volume } else { none }
}

// The number of microliters, with no unit.
pub fn digits(volume: Volume) -> Text { volume.text().without_trailing_zeros() }

pub fn show(volume: Volume) -> Text { "{digits(volume)} µL" }

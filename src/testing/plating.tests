// A slow model of which wells each plate gets. It tries each set on the last plate, and lays that
// plate out afresh to see if it fits. Like the bench, this calls none of the program's code.
import ./surveys { Plates, WantedWell }

// The wells of a plate that aren't empty, by their names.
pub type Plate = Map<Text, WantedWell>

pub data Refusal { message: Text }

pub fn plates_of(wanted: [WantedWell], plates: Plates) -> List<Plate> {
  size = plates.rows * plates.columns
  if plates.allowed is none and wanted.size > size {
    fail Refusal { message: "{wanted.size} wells are needed, but the plate has {size}" }
  }

  var tests_by_plate: List<List<WantedWell>> = [[]]
  for _, set in wanted.filter(well => well.set is not none).group_by(well => well.set) {
    alone = wells_with(set, wanted, is_first: false).size
    if alone > size {
      name = set[0].recipe.name
      fail Refusal {
        message: "recipe '{name}' needs {alone} wells on one plate, but the plate has {size}",
      }
    }

    last = tests_by_plate.size - 1
    if wells_with(tests_by_plate[last] + set, wanted, is_first: last == 0).size <= size {
      tests_by_plate[last].extend(set)
    } else {
      tests_by_plate.push(set)
    }
  }

  untested = wells_with([], wanted, is_first: true).size
  if untested > size {
    fail Refusal {
      message: "blanks of untested recipes go on plate 1, where {untested} wells are needed, "
        + "but the plate has {size}",
    }
  }

  needed = tests_by_plate.size
  if plates.allowed is some(allowed) and needed > allowed {
    fail Refusal { message: "{needed} plates are needed, but the file allows {allowed}" }
  }

  List.filled_by(
    needed,
    at => name_wells(wells_with(tests_by_plate[at], wanted, is_first: at == 0), plates),
  )
}

// A plate that's been filled, once the withdrawn samples' wells are left empty.
pub fn without(take plate: Plate, withdrawn: [Text]) -> Plate {
  plate.retain((_, well) => not withdrawn.has(well.subject))
  plate
}

// The refusal, if withdrawing would leave a plate testing a recipe without one of its controls.
pub fn lost_control(plate: Plate, withdrawn: [Text]) -> Text? {
  tested = tested_in(without(plate, withdrawn).values())
  control = try plate.values().first_where(
    well => well.set is none and withdrawn.has(well.subject) and tested.has(well.recipe.name)
  )

  "'{control.subject}' can't be withdrawn, since it's a control for "
    + "recipe '{control.recipe.name}', which is still tested"
}

// All the wells of a plate that has these from `test` lines.
fn wells_with(tests: [WantedWell], wanted: [WantedWell], is_first: Bool) -> List<WantedWell> {
  (here, anywhere) = (tested_in(tests), tested_in(wanted))
  brought = wanted.filter(
    well => well.set is none
      and (here.has(well.recipe.name) or (is_first and not anywhere.has(well.recipe.name)))
  )

  brought.filter(well => not well.is_blank) + tests + brought.filter(well => well.is_blank)
}

fn tested_in(wells: [WantedWell]) -> Set<Text> {
  var names = Set<Text>()
  for well in wells {
    if well.set is not none { names.add(well.recipe.name) }
  }

  names
}

// Puts the samples in the first wells and the blanks in the last.
fn name_wells(wells: [WantedWell], plates: Plates) -> Plate {
  blanks = wells.filter(well => well.is_blank)
  first_blank = plates.rows * plates.columns - blanks.size
  var plate: Plate = Map()
  for at, well in wells.filter(well => not well.is_blank) {
    plate[well_name(at, plates.columns)] = well
  }

  for at, well in blanks { plate[well_name(first_blank + at, plates.columns)] = well }
  plate
}

fn well_name(at: Int, columns: Int) -> Text { "{Char('A' + u8(at / columns))}{at % columns + 1}" }

// The plate, pipettes and tubes that a recipe file declares.
import unicode
import ./pipettes { Pipette }
import ./syntax { Keyword, Line, Mistake, Statement }
import ./volume { Amount, Volume }

// The largest standard plate has 32 rows and 48 columns.
const max_rows = 32
const max_columns = 48
pub const max_wells = max_rows * max_columns

const max_plates = 50

pub type Rows = Int where 1 <= it <= max_rows
pub type Columns = Int where 1 <= it <= max_columns
pub type PlateCount = Int where 1 <= it <= max_plates
pub type Percent = Int where 0 <= it <= 100

pub data Plate { rows: Rows, columns: Columns, well_capacity: Amount }

// The empty tubes that mixes are made in.
pub data Tubes { capacity: Amount, unusable: Volume } where 0 <= unusable < capacity

// `spare` is how much more of a mix is made than its wells receive, to allow for losses.
pub data Equipment {
  plate: Plate,
  pipettes: List<Pipette>,
  tubes: Tubes,
  spare: Percent = 0,
  plates_allowed: PlateCount? = none,
}

pub fn Plate.size(self) -> Int { @rows * @columns }

pub fn read(statements: [Statement]) -> Equipment {
  plate =
    read_plate(only_line(statements, :plate) else fail missing("plate 8 x 12 wells of 200 uL"))

  pipettes = read_pipettes(statements)
  tubes =
    read_tubes(only_line(statements, :tubes) else fail missing("tubes of 1.5 mL unusable 10 uL"))

  spare = if only_line(statements, :spare) is some(line) { read_spare(line) } else { 0 }
  plates_allowed = only_line(statements, :plates).map(line => read_plates(line))
  Equipment { plate, pipettes, tubes, spare, plates_allowed }
}

fn missing(example: Str) -> Mistake {
  Mistake { line: none, message: "the file needs a line such as '{example}'" }
}

// Returns the line that begins with this keyword, and fails if there's a second.
fn only_line(statements: [Statement], keyword: Keyword) -> Line? {
  match statements.filter(statement => statement.keyword == keyword) {
    [] => none
    [only] => only.line
    [first, second, ..] =>
      fail second.line.mistake("'{keyword.name}' was already given on line {first.line.number}")
  }
}

fn read_plate(take line: Line) -> Plate {
  rows = line.count("a number of rows", 1, max_rows)
  line.skip("x")
  columns = line.count("a number of columns", 1, max_columns)
  line.skip("wells")
  line.skip("of")
  well_capacity = line.amount()
  line.end()
  Plate { rows, columns, well_capacity }
}

fn read_plates(take line: Line) -> PlateCount {
  line.skip("up")
  line.skip("to")
  allowed = line.count("a number of plates", 1, max_plates)
  line.end()
  allowed
}

fn read_pipettes(statements: [Statement]) -> List<Pipette> {
  var found = List<Pipette>()
  for statement in statements {
    if statement.keyword != :pipette { continue }
    pipette = read_pipette(statement.line)
    if found.any(other => unicode.name_key(other.name) == unicode.name_key(pipette.name)) {
      fail statement.line.mistake("there's already a pipette called '{pipette.name}'")
    }

    found.push(pipette)
  }

  if found.is_empty() { fail missing("pipette P20 from 2 uL to 20 uL") }
  found
}

fn read_pipette(take line: Line) -> Pipette {
  name = line.name()
  line.skip("from")
  least = line.amount()
  line.skip("to")
  most = line.amount()
  line.end()
  if least > most { fail line.mistake("the smaller volume has to come first") }
  Pipette { name, least, most }
}

fn read_tubes(take line: Line) -> Tubes {
  line.skip("of")
  capacity = line.amount()
  line.skip("unusable")
  unusable = line.volume_or_zero()
  line.end()
  if unusable >= capacity {
    fail line.mistake("a tube has to hold more than its unusable remainder")
  }

  Tubes { capacity, unusable }
}

fn read_spare(take line: Line) -> Percent {
  spare = line.count("a whole percentage", 0, 100)
  line.skip("%")
  line.end()
  spare
}

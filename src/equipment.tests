import ./testing/examples { mistake_in_file }

const lines: List<Text> = [
  "plate 8 x 12 wells of 200 uL",
  "pipette P20 from 2 uL to 20 uL",
  "tubes of 1.5 mL unusable 10 uL",
  "spare 5%",
]

fn read_text(text: Str) -> Equipment { read(syntax.statements(text)) }

// Returns the mistake that's reported when the line at this index is replaced.
fn mistake_with(at: Int, replacement: Str) -> Text {
  var changed = copy lines
  changed[at] = replacement
  mistake_in_file(changed.join("\n"))
}

test "equipment is read in any order" {
  expect read_text(each(lines, lines.reversed()).join("\n")) == Equipment {
    plate: Plate { rows: 8, columns: 12, well_capacity: 200 },
    pipettes: [Pipette { name: "P20", least: 2, most: 20 }],
    tubes: Tubes { capacity: 1500, unusable: 10 },
    spare: 5,
  }
}

test "only the spare and the number of plates may be left out" {
  expect mistake_with(each(0..3), "").starts_with("0: the file needs a line such as")
  expect read_text(lines[..3].join("\n")).spare == 0
}

test "impossible or repeated equipment is refused" {
  expect mistake_with(0, "plate 33 x 12 wells of 200 uL")
    == "1: expected a number of rows from 1 to 32, but found '33'"
  expect mistake_with(1, "pipette P20 from 20 uL to 2 uL")
    == "2: the smaller volume has to come first"
  expect mistake_with(2, "tubes of 10 uL unusable 10 uL")
    == "3: a tube has to hold more than its unusable remainder"
  expect mistake_with(3, "spare 5") == "4: expected '%', but found the end of the line"
  expect mistake_with(3, lines[0]) == "4: 'plate' was already given on line 1"
  expect mistake_with(3, lines[1]) == "4: there's already a pipette called 'P20'"
}

test "pipettes' names ignore case, as other names do" {
  expect mistake_with(3, "pipette p20 from 1 uL to 5 uL")
    == "4: there's already a pipette called 'p20'"
}

test "one line can allow from 1 to 50 plates" {
  allowed = each(1, 50)
  expect read_text("plates up to {allowed}\n{lines.join("\n")}").plates_allowed == allowed

  wrong = each("0", "51", "2.5")
  expect mistake_with(3, "plates up to {wrong}")
    == "4: expected a number of plates from 1 to 50, but found '{wrong}'"
  expect mistake_with(3, "plates 2") == "4: expected 'up', but found '2'"
  expect mistake_with(3, "plates up to 2 3") == "4: expected the end of the line, but found '3'"
  expect mistake_with(3, "plates up to 2\nplates up to 2")
    == "5: 'plates' was already given on line 4"
}

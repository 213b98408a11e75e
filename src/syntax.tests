import ./testing/busy_surveys
import ./testing/examples { printed_for, refusal }

fn line_of(text: Str) -> Line { statements("test {text}")[0].line }

test "comments, blank lines and a byte-order mark are skipped, and lines keep their numbers" {
  found =
    statements("\u{feff}# survey\r\n\r\nrecipe a # trout\r\n\twater 2 uL\r\n  # note\r\nblank")
  expect found.map(each => (each.keyword, each.line.number)) == [(:recipe, 3), (:blank, 6)]
  expect found[0].line.words == ["recipe", "a"]
  expect found[0].body.map(line => line.words) == [["water", "2", "uL"]]
}

test "a comment may have any text, once it has begun" {
  source =
    each("#1\nsample a", "\u{a0} #1\nsample a", "sample a #", "sample a\t#b", "sample a # b#1")
  expect statements(source).map(statement => statement.line.words) == [["sample", "a"]]
}

test "only a recipe has indented lines" {
  expect statements(each("\n  water", "sample a\n  water")) fails Mistake {
    line: 2,
    message: "only a recipe's lines are indented",
  }

  expect statements("recipe a\nwater 2 uL") fails Mistake { line: 2, .. }
}

test "a heading that's commented out ends the recipe above, and the next heading begins one" {
  above = "recipe a\n  water\n{each("#recipe", "# recipe as in the kit")}\n\n#  dye\n  # note"
  expect statements("{above}\n  probe") fails Mistake { line: 7, .. }
  expect statements("{above}\nrecipe b\n  probe").map(recipe => recipe.body.size) == [1, 1]
}

test "no other comment ends a recipe" {
  comment = each(
    "  # recipe b",
    "# Recipe b",
    "# recipes",
    "# recipe: b",
    "# recipe, b",
    "# recipe#2",
    "# the recipe",
    "#  dye 1 uL",
    "# #",
  )

  expect statements("recipe a # recipe b\n  water\n{comment}\n  probe")[0].body.size == 2
}

test "a name may look like a volume, where it can't be a recipe's line" {
  source = each("recipe a\nrecipe 20uL", "recipe a\nsample 5mL, 50mL", "sample a\nsample 5mL")
  expect statements(source).size == 2
}

test "names are separated by commas" {
  var line = line_of("Rhône,2027/03-a , b_1.2 with")
  expect line.names() == ["Rhône", "2027/03-a", "b_1.2"]
  expect line.end() fails Mistake { message: "expected the end of the line, but found 'with'", .. }

  var wrong = line_of(each("a,", "a,,b", "a;b", "-", "a\u{1b}", ""))
  expect wrong.names() fails Mistake { .. }
}

test "a unit may follow its number directly" {
  var line = line_of(each("2.5uL", "2.5 uL", "2.5\u{a0}µL", "0.0025mL"))
  expect line.amount() == 2.5 and line.is_done()
}

test "a comma is never read as part of a number" {
  var line = line_of(each("2,5 uL", "1,500 uL", "2", "0 uL", "-2 uL"))
  expect line.amount() fails Mistake { line: 1, .. }
}

test "a count is checked against its range" {
  var line = line_of(each("0", "9", "1.5", "x", "99999999999999999999", ""))
  expect line.count("a number of rows", 1, 8) fails Mistake { .. }
}

// These are all the line breaks that Unicode makes mandatory.
test "a survey means the same with comments, whatever ends its lines" (seed: u64) {
  source = busy_surveys.from_seed(seed).source()
  expected = printed_for(source)
  for ending in ["\n", "\r\n", "\r", "\u{b}", "\u{c}", "\u{85}", "\u{2028}", "\u{2029}"] {
    expect printed_for(source.replace("\n", " # note{ending}")) == expected
  }
}

test "a recipe's line that has lost its indent is refused at that line" (seed: u64) {
  source = busy_surveys.from_seed(seed).source().replace(" uL", each(" uL", "uL"))
  if refusal(source) is not none { return }

  lines = source.lines()
  for at, line in lines {
    if not line.starts_with(" ") { continue }
    var slipped = copy lines
    slipped[at] = line.trim()
    expect printed_for(slipped.join("\n")).starts_with("{at + 1}: ")
  }
}

test "no line finds another recipe when its own heading is commented out" (seed: u64) {
  lines = busy_surveys.from_seed(seed).source().lines().map(line => Text(line))
  for at, line in lines {
    if not (line.starts_with("recipe ") and lines[at + 1].starts_with(" ")) { continue }
    for signs in ["#", "# ", "## ", "# # ", "#\t", "#\u{a0}"] {
      var slipped = copy lines
      slipped[at] = "{signs}{line}"
      expect printed_for(slipped.join("\n")) == "{at + 2}: only a recipe's lines are indented"
    }
  }
}

import ./experiment { Dose, Recipe }
import ./testing/examples { mistake_in_file }

// The lines that a test adds to this begin at line 8.
const heading: Str = """
  plate 8 x 12 wells of 50 uL
  pipette P20 from 2 uL to 20 uL
  tubes of 1.5 mL unusable 10 uL
  ingredient water, buffer
  ingredient probe have 40 uL unusable 3 uL
  sample weir, ford have 100 uL
  recipe trout
  """

fn parse_lines(lines: Str) -> Experiment { parse("{heading}\n{lines}") }

fn mistake_in(lines: Str) -> Text { mistake_in_file("{heading}\n{lines}") }

test "a whole file is read" {
  found = parse_lines(
    "  water to 20 uL\n  probe 2.5 uL\n  sample 4 uL\n"
      + "test ford, weir with trout repeats 3\nblank water with trout"
  )

  expect found.ingredients[1..] == [
    Stock { name: "buffer", has: none, unusable: 10 },
    Stock { name: "probe", has: 40, unusable: 3 },
  ]

  expect found.samples.map(sample => sample.has) == [100, 100]
  doses = [Dose { ingredient: 0, volume: 13.5 }, Dose { ingredient: 2, volume: 2.5 }]
  expect found.recipes == [Recipe { name: "trout", line: 7, doses, sample_volume: 4 }]
  expect found.recipes[0].total() == 20
  expect found.requests == [
    Request {
      purpose: :test,
      line: 11,
      subjects: [:sample(1), :sample(0)],
      recipes: [0],
      repeats: 3,
    },
    Request { purpose: :blank, line: 12, subjects: [:blank(0)], recipes: [0], repeats: 1 },
  ]
}

test "'all' is the samples that are declared above it" {
  found = parse_lines("  sample 4 uL\ntest all with TROUT\nsample mill")
  expect found.requests[0].subjects == [:sample(0), :sample(1)]
}

test "a recipe that's already full gets nothing to top it up" {
  expect parse_lines("  water to 4 uL\n  sample 4 uL\ntest all with trout").recipes[0].doses == []
}

test "a sample can't be an ingredient, or stand in for one in a blank" {
  expect mistake_in("  weir 2 uL") == "8: 'weir' is a sample, but an ingredient is needed here"
  expect mistake_in("  sample 2 uL\nblank weir with trout")
    == "9: 'weir' is a sample, but an ingredient is needed here"
}

test "names are declared once, before they're used" {
  expect mistake_in("ingredient Weir") == "8: 'Weir' was already declared on line 6"
  expect mistake_in("sample Blank") == "8: 'Blank' can't be used as a name"
  expect mistake_in("  dye 2 uL\ningredient dye")
    == "8: 'dye' isn't an ingredient that's declared above"
  expect mistake_in("test weir, weir with trout") == "8: 'weir' is listed twice"
}

test "a word that the language or the plate map uses can't be a name" {
  name = each("all", "ALL", "blank", "BLANK", "sample", "Sample")
  expect mistake_in("{each("ingredient", "sample", "recipe")} {name}")
    == "8: '{name}' can't be used as a name"
}

test "a recipe that can't fill a well is refused" {
  expect mistake_in("  water 2 uL\n  water 3 uL") == "9: this is already in the recipe"
  expect mistake_in("  water to 9 uL\n  buffer to 9 uL")
    == "7: only one line of a recipe can top it up with 'to'"
  expect mistake_in("  water to 3 uL\n  sample 4 uL\ntest all with trout")
    == "7: recipe 'trout' has 4 µL before it's topped up to 3 µL"
  expect mistake_in("  water 46.01 uL\n  sample 4 uL\ntest all with trout")
    == "7: recipe 'trout' comes to 50.01 µL, but a well holds 50 µL"
  expect mistake_in("  water 46 uL\n  sample 4 uL\ntest all with trout") == "no mistake"
  expect mistake_in("  water 2 uL\ntest all with trout")
    == "7: recipe 'trout' needs a line such as 'sample 2 uL'"
}

test "a file has to ask for a well" {
  expect parse(
    "{heading.replace("sample weir", "ingredient weir")}\ntest all with trout"
  ) fails Mistake { line: 8, message: "no sample is declared above" }
  expect mistake_in("") == "0: the file has no 'test' or 'blank' line, so it fills no well"
  expect mistake_in("test all with trout repeats 0")
    == "8: expected a number of repeats from 1 to 1536, but found '0'"
}

test "a recipe adds to its base, replaces its lines, and is topped up afresh" {
  found = parse_lines(
    "  water to 20 uL\n  buffer 10 uL\n"
      + "recipe eel from trout\n  buffer 8 uL\n  probe 1 uL\n  sample 2 uL\ntest all with eel"
  )

  expect found.recipes.map(recipe => recipe.name) == ["eel"]
  expect found.recipes[0].doses.map(dose => (dose.ingredient, dose.volume))
    == [(1, 8), (2, 1), (0, 9)]
}

test "a base has to be another recipe, with room for what's added" {
  expect mistake_in("recipe eel from eel") == "8: 'eel' isn't a recipe that's declared above"
  expect mistake_in("  water to 9 uL\nrecipe eel from trout\n  buffer to 9 uL")
    == "9: only one line of a recipe can top it up with 'to'"
}

test "a '#' in a sample's code doesn't turn the rest of its line into a comment" {
  site = each("site#", "site #")
  expect mistake_in("  sample 2 uL\nsample {site}1, {site}2 have 5 uL\ntest all with trout")
    == "9: a name can't have '#', and a comment needs a space on each side of it"
}

test "whatever is in a name, its line is read to the end or else refused" {
  symbol = Char(u8(each(0x21..=0x7e)))
  if symbol == ',' { return }  // It separates names.
  name = each("s{symbol}", "s{symbol}a", "s{symbol}1", "{symbol}1")
  found = parse_lines(
    "  sample 2 uL\nsample mill, pond, {name} have 7 uL\ntest all with trout"
  ) catch mistake {
    expect mistake.line == 9 and symbol is not ('a'..='z' | 'A'..='Z' | '0'..='9')
    return
  }

  expect found.samples[2..].map(sample => (sample.name, sample.has))
    == [("mill", 7), ("pond", 7), (name, 7)]
}

test "a comment doesn't swallow a line that follows a carriage return or a line separator" {
  line_break = each("\r", "\u{2028}")
  found = parse_lines(
    "  sample 2 uL\n  water 8 uL # sterile{line_break}  probe 1 uL\ntest all with trout"
  )
  expect found.recipes[0].total() == 11
}

test "a recipe's line that isn't indented doesn't declare a sample" {
  expect mistake_in(
    "  sample 2 uL\nrecipe eel from trout\n  probe 1 uL\nsample 5uL\ntest all with eel"
  ) == "11: this looks like a line of the recipe above, but it isn't indented"
}

test "a line of a recipe that's commented out doesn't join the recipe above" {
  expect mistake_in("  sample 2 uL\n# recipe eel from trout\n  probe 2 uL\ntest all with trout")
    == "10: only a recipe's lines are indented"
}

test "a sample that has nothing to top up isn't called missing" {
  expect mistake_in("  water 20 uL\n  sample to 20 uL\ntest all with trout")
    == "7: recipe 'trout' leaves no room for its sample in 20 µL"
}

test "'all' leaves out a control, whether its line is above or below" {
  lines: List<Text> = ["test all with trout", "control WEIR with trout repeats 2"]
  found = parse_lines("  sample 2 uL\n{each(lines, lines.reversed()).join("\n")}")
  expect found.controls == Set.of([0])
  asked = found.requests.map(request => (request.purpose, request.subjects, request.repeats))
  expect asked.sorted_by(request => request.2)
    == [(:test, [:sample(1)], 1), (:control, [:sample(0)], 2)]
}

test "a control on a test line is refused at that line" {
  expect mistake_in("  sample 2 uL\ntest weir, ford with trout\ncontrol ford with trout")
    == "9: 'ford' is a control, so it can't be on a 'test' line"
  expect mistake_in("  sample 2 uL\ncontrol ford with trout\ntest weir, ford with trout")
    == "10: 'ford' is a control, so it can't be on a 'test' line"
}

test "a control is a named sample, with a recipe that's tested on another" {
  recipes = "  sample 2 uL\nrecipe eel from trout\ntest all with trout\nblank water with eel"
  expect mistake_in("{recipes}\ncontrol weir with trout, eel")
    == "12: recipe 'eel' has a control, but no 'test' line uses it"
  expect mistake_in("{recipes}\ncontrol all with trout")
    == "12: a 'control' line names its samples, and can't use 'all'"
  expect mistake_in("{recipes}\ncontrol water with trout")
    == "12: 'water' is an ingredient, but a sample is needed here"
  expect mistake_in("{recipes}\ncontrol weir, ford with trout")
    == "10: no sample is declared above, apart from controls"
}

test "'control' can still be a name" {
  expect mistake_in("  sample 2 uL\nsample control\ntest control with trout") == "no mistake"
}

test "a sample is withdrawn above or below its test, and naming it again changes nothing" {
  found = parse_lines("  sample 2 uL\nwithdraw FORD\ntest all with trout\nwithdraw weir, ford")
  expect found.withdrawn == Map.of_pairs([(1, 9), (0, 11)])
  expect found.requests[0].subjects == [:sample(0), :sample(1)]
}

test "a withdraw line names samples that are declared above, and nothing else" {
  expect mistake_in("withdraw all") == "8: a 'withdraw' line names its samples, and can't use 'all'"
  expect mistake_in("withdraw water") == "8: 'water' is an ingredient, but a sample is needed here"
  expect mistake_in("withdraw weir, trout") == "8: 'trout' is a recipe, but a sample is needed here"
  expect mistake_in("withdraw mill\nsample mill")
    == "8: 'mill' isn't a sample that's declared above"
  expect mistake_in("withdraw weir, weir") == "8: 'weir' is listed twice"
  expect mistake_in("withdraw") == "8: expected a name, but found the end of the line"
  expect mistake_in("withdraw weir with trout")
    == "8: expected the end of the line, but found 'with'"
}

test "'withdraw' can still be a name" {
  expect mistake_in("  sample 2 uL\nsample withdraw\ntest withdraw with trout\nwithdraw withdraw")
    == "no mistake"
}

import ./experiment { Dose }

// Each letter is 1 µL of an ingredient, and a capital is 2 µL of the same one.
fn recipe_of(letters: Str) -> Recipe {
  doses = letters.bytes.map(letter => Dose {
    ingredient: Int(letter.lower_ascii() - 'a'),
    volume: if letter is 'a'..='z' { 1 } else { 2 },
  })

  Recipe { name: letters, line: 1, doses, sample_volume: 2 }
}

// Writes a mixture in the same letters, with each mix in parentheses.
fn Factoring.spell(self, mixture: Size) -> Text {
  spelled = @mixtures[mixture].parts.map(part => match part.component {
    :ingredient(ingredient) => "{Char(u8(ingredient) + if part.volume == 1 { 'a' } else { 'A' })}"
    :mix(mix) => "({@spell(mix)})"
  })

  spelled.sorted().join("")
}

fn factored(recipes: [Str], well_counts: [Int]) -> List<Text> {
  factoring = factor(recipes.map(letters => recipe_of(letters)), well_counts)
  List.filled_by(recipes.size, recipe => factoring.spell(recipe))
}

test "a recipe is premixed only if that saves transfers" {
  expect factored(["abc"], [2]) == ["(abc)"] and factored(["ab"], [3]) == ["(ab)"]
  expect factored(["abc"], [1]) == ["abc"] and factored(["ab"], [2]) == ["ab"]
  expect factored(["a", ""], [9, 9]) == ["a", ""]
}

test "what recipes have in common goes in a shared mix, in whatever order it's written" {
  expect factored(["abcde", "gfcba"], [9, 9]) == ["((abc)de)", "((abc)fg)"]
  expect factored(["abc", "cab"], [1, 1]) == ["(abc)", "(abc)"]
}

test "an ingredient is only shared at the same volume" {
  expect factored(["abcd", "abcD"], [9, 9]) == ["((abc)d)", "((abc)D)"]
}

test "a shared mix that saves nothing isn't made" {
  expect factored(["abcd", "abef"], [9, 9]) == ["(abcd)", "(abef)"]
}

test "mixes nest, and one recipe's mix can be part of another's" {
  expect factored(["abcdef", "abcdeg", "abch"], [9, 9, 9])
    == ["(((abc)de)f)", "(((abc)de)g)", "((abc)h)"]
  expect factored(["abc", "abcd"], [9, 9]) == ["(abc)", "((abc)d)"]
}

type Letter = a | b | c | d | e | f
type Wells = Int where 1 <= it <= 4

test "factoring keeps each recipe's ingredients, and never adds a transfer" (
  drawn: List<(List<Letter>, Wells)>,
) {
  written = drawn.map(((letters, _)) => Set.of(letters).map(letter => "{letter.name}").join(""))
  factoring =
    factor(written.map(letters => recipe_of(letters)), drawn.map(((_, wells)) => Int(wells)))

  var unfactored = 0
  for at, letters in written {
    kept = factoring.spell(at).bytes.filter(letter => letter.is_letter())
    expect kept.sorted() == letters.bytes.sorted()
    unfactored += letters.size * drawn[at].1
  }

  expect factoring.mixtures.sum(mixture => mixture.parts.size * mixture.copies) <= unfactored
}

import random
import ./testing/examples { Setup, experiment_of }

fn warnings_in(lines: Str, setup: Setup) -> List<Text> {
  experiment = experiment_of(lines, setup)
  find(experiment, plan.compile(experiment))
}

// These requests can use trout and eel, which need no mix.
fn warnings_for(requests: Str, plate: Str = "2 x 4") -> List<Text> {
  warnings_in("recipe trout\n  sample 2 uL\nrecipe eel from trout\n{requests}", Setup { plate })
}

test "an untested sample and a recipe with no blank are pointed out" {
  expect warnings_for("test ford with trout, eel\nblank water with trout")
    == ["sample 'weir' isn't tested", "recipe 'eel' has no blank"]
}

test "a recipe that's only a base needs no blank" {
  expect warnings_for("test all with eel\nblank water with eel") == []
}

test "a recipe that's left off the test lines is pointed out, even if it has blanks" {
  blanks = each("trout", "trout, eel")
  expect warnings_for("test all with trout repeats 2\nblank water with {blanks}")
    == ["recipe 'eel' isn't tested"]
}

test "a base needn't be tested, even if it has blanks or what's built on it isn't tested" {
  expect warnings_for("test all with eel\nblank water with trout, eel") == []
  expect warnings_for("test all with trout\nblank water with trout\nrecipe pike from EEL")
    == ["recipe 'pike' isn't tested"]
}

test "samples come first, and then recipes in the order that they're declared" {
  expect warnings_for("recipe pike from trout\ntest weir with pike, trout") == [
    "sample 'ford' isn't tested",
    "recipe 'trout' has no blank",
    "recipe 'eel' isn't tested",
    "recipe 'pike' has no blank",
  ]
}

const small_tubes = Setup { plate: "4 x 6", tube: 100 }
const trout: Str = "recipe trout\n  buffer 10 uL\n  probe 1 uL\n  sample 2 uL\n  water to 20 uL"

test "each tube that the blanks don't stretch to is named once, in order" {
  lines = "sample mill\n{trout}\ntest all with trout repeats 3"
  expect warnings_in("{lines}\nblank water with trout repeats 3", small_tubes) == []
  expect warnings_in("{lines}\nblank water with trout repeats 2", small_tubes)
    == ["recipe 'trout' has no blank from mix 3"]
  expect warnings_in("{lines}\nblank water with trout", small_tubes)
    == ["recipe 'trout' has no blank from mix 2", "recipe 'trout' has no blank from mix 3"]
  expect warnings_in(lines, small_tubes) == ["recipe 'trout' has no blank"]
}

test "a tube that can only serve one well is named" {
  recipe = "recipe trout\n  probe 0.25 uL\n  sample 2 uL\n  water to 20 uL"
  expect warnings_in("{recipe}\ntest weir with trout\nblank water with trout", Setup {
    ..small_tubes,
    tube: 40,
  }) == ["sample 'ford' isn't tested", "recipe 'trout' has no blank from mix 1"]
}

test "warnings come once for the file, and a tube needs a blank on its own plate" {
  expect warnings_for("plates up to 4\nsample mill\ntest weir, ford with eel, trout repeats 8")
    == ["sample 'mill' isn't tested", "recipe 'trout' has no blank", "recipe 'eel' has no blank"]

  lines = "plates up to 2\n{trout}\ntest all with trout repeats 12\nblank water with trout"
  expect warnings_in(lines, Setup { ..small_tubes, tube: 200 })
    == ["recipe 'trout' has no blank from mix 2", "recipe 'trout' has no blank from mix 4"]
}

test "warnings go by the wells that a withdrawal leaves" {
  lines = "test weir with trout\ntest ford with eel\nwithdraw ford"
  expect warnings_for("{lines}\nblank water with {each("trout", "trout, eel")}")
    == ["sample 'ford' isn't tested", "recipe 'eel' isn't tested"]
  expect warnings_for("{lines}\nsample dna\ncontrol dna with eel\nblank water with trout")
    == ["sample 'ford' isn't tested", "recipe 'eel' has no blank"]
}

test "a sample that's declared between two 'test all' lines is pointed out" {
  expect warnings_for(
    "test all with trout\nsample mill\ntest all with eel\nblank water with trout, eel"
  ) == ["sample 'mill' is declared below 'test all', and isn't tested with 'trout'"]
}

// What a file's lines have said about a sample. `above` has the recipes of the `test all` lines
// that came before it.
data Declared { name: Text, above: Set<Text> = Set(), tested: Set<Text> = Set() }

test "no sample misses a test silently, whatever the order of the lines" (seed: u64) {
  var rng = random.new(seed)
  var samples: List<Declared> = [Declared { name: "weir" }, Declared { name: "ford" }]
  var lines = "plates up to 50\nrecipe pike from trout\n", for_all = Set<Text>()
  recipes: List<Text> = ["trout", "eel", "pike"]
  for at in 0..10 {
    count = rng.between(1, 2)
    named = rng.sample(recipes, count)
    if at > 0 and rng.chance(0.4) {
      lines.add("sample s{at}\n")
      samples.push(Declared { name: "s{at}", above: for_all })
    } else if rng.chance(0.5) {
      lines.add("test all with {named.join(", ")}\n")
      for_all.extend(named)
      for edit sample in samples { sample.tested.extend(named) }
    } else {
      edit sample = samples[rng.below(samples.size)]
      lines.add("test {sample.name} with {named.join(", ")}\n")
      sample.tested.extend(named)

      // A control is never among `all`, so it misses nothing.
      if rng.chance(0.2) {
        lines.add("sample dna{at}\ncontrol dna{at} with {named[0]}\n")
      }
    }
  }

  var expected = List<Text>()
  for sample in samples {
    is_withdrawn = rng.chance(0.1)
    if is_withdrawn { lines.add("withdraw {sample.name}\n") }
    if is_withdrawn or sample.tested.is_empty() {
      expected.push("sample '{sample.name}' isn't tested")
      continue
    }

    for missed in recipes.filter(
      recipe => sample.above.has(recipe) and not sample.tested.has(recipe)
    ) {
      expected.push(
        "sample '{sample.name}' is declared below 'test all', and isn't tested with '{missed}'"
      )
    }
  }

  expect warnings_for(lines, plate: "3 x 4").filter(warning => warning.starts_with("sample"))
    == expected
}

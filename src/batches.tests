import ./testing/examples { Setup, experiment_of }
import ./transfers { Target }

// Returns a line for each target, such as "mix0: 20 water, 5 probe".
fn planned(lines: Str, setup: Setup = Setup {}) -> List<Text> {
  experiment = experiment_of(lines, setup)
  wells = layout.assign(experiment, experiment.requests)
  by_target = fills(experiment, experiment.requests, wells).group_by(fill => fill.to)
  by_target.map((target, group) => {
    sources = group.map(fill => match fill.from {
      :ingredient(ingredient) =>
        "{volume.digits(fill.volume)} {experiment.ingredients[ingredient].name}"
      :mix(tube) => "{volume.digits(fill.volume)} {tube_name(tube, by_target.keys())}"
    })

    name = match target {
      :mix(tube) => tube_name(tube, by_target.keys())
      :well(well) => "well{well}"
    }

    "{name}: {sources.join(", ")}"
  })
}

// A tube is named by its place among all that's filled, so mix0 is the first.
fn tube_name(tube: Size, filled: [Target]) -> Text {
  at = filled.find(:mix(tube)) else panic("a tube is drawn from, but never made")
  "mix{at}"
}

const common: Str = "  water 5 uL\n  buffer 3 uL\n  enzyme 1 uL\n  sample 2 uL"
const trout: Str = "recipe trout\n{common}\n  primer 1 uL"
const eel: Str = "recipe eel\n{common}\n  probe 1 uL"

test "a shared mix is made first, with enough for the mixes that it goes into" {
  expect planned("{trout}\n{eel}\ntest weir with trout, eel repeats 3")[..4] == [
    "mix0: 50 water, 30 buffer, 10 enzyme",
    "mix1: 36 mix0, 4 primer",
    "mix2: 36 mix0, 4 probe",
    "well0: 10 mix1",
  ]
}

test "a blank gets the same mix as the samples" {
  expect planned("{trout}\ntest weir with trout\nblank water with trout")[1..]
    == ["well0: 10 mix0", "well7: 10 mix0"]
}

test "an ingredient that's too small to measure is premixed, even for one well" {
  expect planned("recipe one\n  water 8 uL\n  probe 0.05 uL\n  sample 2 uL\ntest weir with one")
    == ["mix0: 80 water, 0.5 probe", "well0: 8.05 mix0"]
}

test "a mix is split between tubes, and a tube that would save nothing isn't made" {
  expect planned("{trout}\ntest weir with trout repeats 7", Setup { tube: 40 }) == [
    "mix0: 20 water, 12 buffer, 4 enzyme, 4 primer",
    "mix1: 20 water, 12 buffer, 4 enzyme, 4 primer",
    "well0: 10 mix0",
    "well1: 10 mix0",
    "well2: 10 mix0",
    "well3: 10 mix1",
    "well4: 10 mix1",
    "well5: 10 mix1",
    "well6: 5 water, 3 buffer, 1 enzyme, 1 primer",
  ]
}

test "wells are filled directly if a tube can't hold a portion and its remainder" {
  expect planned("{trout}\ntest weir with trout repeats 3", Setup { tube: 19 })[2]
    == "well2: 5 water, 3 buffer, 1 enzyme, 1 primer"
}

test "wells are filled directly if a pipette can measure the parts but not their sum" {
  fixed = Setup { pipettes: ["P10 from 10 uL to 10 uL", "P3 from 3 uL to 3 uL"] }
  lines = "recipe one\n  water 10 uL\n  probe 3 uL\n  sample 3 uL\ntest weir with one repeats 4"
  expect planned(lines, fixed) == [0, 1, 2, 3].map(well => "well{well}: 10 water, 3 probe")
}

test "a tube takes no more of another mix than one tube of that can give" {
  base = "recipe base\n  water 10 uL\n  buffer 9.45 uL\n  enzyme 0.05 uL\n  sample 2 uL"
  recipes = "recipe trout from base\n  primer 0.5 uL\nrecipe eel from base\n  probe 0.5 uL"
  setup = Setup { tube: 200, unusable: 60 }
  lines = planned("{base}\n{recipes}\ntest weir with trout, eel repeats 4", setup)
  expect lines.has("mix0: 100 water, 94.5 buffer, 0.5 enzyme")
  expect lines.any(line => line.contains(": 117 mix") and line.ends_with(", 3 primer"))
}

test "a small ingredient goes in a mix of a few, if a tube of the whole recipe has too little of it" {
  lines =
    "recipe one\n  water 100 uL\n  buffer 1 uL\n  probe 0.03 uL\n  sample 2 uL\ntest weir with one"
  expect planned(lines) == ["mix0: 17 buffer, 0.51 probe", "well0: 100 water, 1.03 mix0"]
}

test "a recipe gets a mix of its own, if a tube of the shared one can't give enough for it" {
  base = "recipe base\n  water 5 uL\n  buffer 3 uL\n  enzyme 1 uL\n  sample 2 uL"
  recipes = "recipe trout from base\n  probe 0.05 uL\nrecipe eel from base\n  primer 1 uL"
  setup = Setup { tube: 100, unusable: 40 }
  lines = planned("{base}\n{recipes}\ntest weir with trout, eel repeats 2", setup)
  expect lines.any(line => line.ends_with(": 50 water, 30 buffer, 10 enzyme, 0.5 probe"))
}

test "the smallest ingredients are the ones that are tried as partners, wherever they're written" {
  bulk = List.filled_by(premixing.max_partners, at => "bulk{at}")
  lines =
    "ingredient {bulk.join(", ")}, dye\nrecipe one\n{bulk.map(name => "  {name} 20 uL\n").join("")}"
      + "  dye 1 uL\n  probe 0.01 uL\n  sample 2 uL\ntest weir with one"
  expect planned(lines, Setup { tube: 100 })[0] == "mix0: 50 dye, 0.5 probe"
}

test "a plate's mixes don't depend on the requests that aren't on it" {
  recipes = "{trout}\n{eel}\nrecipe pike from trout\n  enzyme 2 uL"
  own = each("test weir with trout repeats 3", "test weir with trout, eel repeats 3")
  alone = experiment_of("{recipes}\n{own}")
  whole = experiment_of("{recipes}\ntest ford with {each("eel", "pike", "pike, eel")}\n{own}")
  expect fills(whole, whole.requests[1..], layout.assign(whole, whole.requests[1..]))
    == fills(alone, alone.requests, layout.assign(alone, alone.requests))
}

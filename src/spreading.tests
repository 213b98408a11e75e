import ./testing/examples { experiment_of }
import ./layout

// Spells each plate of 8 wells, with the first letters of each well's subject and recipe. A blank
// is 0, and the lines begin at line 13.
fn plates_for(lines: Str, limit: Str = "plates up to 50") -> List<Text> {
  experiment = experiment_of(
    "{limit}\nsample dna\nrecipe trout\n  sample 2 uL\nrecipe eel from trout\n"
      + "recipe pike from trout\n{lines}"
  )

  split(experiment).map(share => {
    spelled = layout.assign(experiment, share.requests()).map(well => {
      reaction = well else return Text("--")
      subject = if reaction.subject is :sample(at) { experiment.samples[at].name[..1] } else { "0" }
      "{subject}{experiment.recipes[reaction.recipe].name[..1]}"
    })

    spelled.join(" ")
  })
}

test "a plate has the controls and blanks of the recipes that it tests, and no others" {
  checks = "blank water with eel, trout\ncontrol dna with trout"
  expect plates_for("{checks}\ntest all with trout, eel repeats 3\ntest weir with trout")
    == ["dt wt wt wt ft ft ft 0t", "we we we fe fe fe -- 0e", "dt wt -- -- -- -- -- 0t"]
  expect plates_for("{checks}\ntest all with trout repeats 2\ntest all with eel")
    == ["dt wt wt ft ft we 0e 0t", "fe -- -- -- -- -- -- 0e"]
}

test "a set is never split, and an earlier plate is never topped up" {
  expect plates_for("test weir, ford with trout repeats 5\ntest dna with trout")
    == ["wt wt wt wt wt -- -- --", "ft ft ft ft ft dt -- --"]
}

test "the same sample and recipe on two lines are two sets" {
  expect plates_for("test weir with trout repeats 8\ntest weir with trout")
    == ["wt wt wt wt wt wt wt wt", "wt -- -- -- -- -- -- --"]
}

test "the blanks of a recipe that's never tested get their room on plate 1 first" {
  lines = "test weir, ford with trout repeats 3\nblank water with trout"
  expect plates_for("{lines}\nblank water with pike repeats 2")
    == ["wt wt wt -- -- 0t 0p 0p", "ft ft ft -- -- -- -- 0t"]
  expect plates_for("{lines}\nblank water with pike repeats 5")
    == ["-- -- -- 0p 0p 0p 0p 0p", "wt wt wt ft ft ft -- 0t"]
  expect plates_for("blank water with eel, pike repeats 4") == ["0e 0e 0e 0e 0p 0p 0p 0p"]
  expect plates_for("{each(lines, "")}\nblank water with eel, pike repeats 5") fails Mistake {
    line: none,
    message: "blanks of untested recipes go on plate 1, where 10 wells are needed, but the plate has 8",
  }
}

test "a set that fits no plate is refused at its line, even if there are too few plates too" {
  lines = "test all with eel repeats 8\ntest weir with pike, trout repeats 6\n"
    + "control dna with trout\nblank water, buffer with trout"
  expect plates_for(lines, each("plates up to 1", "plates up to 50")) fails Mistake {
    line: 14,
    message: "recipe 'trout' needs 9 wells on one plate, but the plate has 8",
  }
}

test "the plates are counted to the end, if too few are allowed" {
  lines = "test all with trout, eel repeats 5"
  expect plates_for(lines, "plates up to 6").size == 6
  expect plates_for(lines, "plates up to 5") fails Mistake {
    line: none,
    message: "6 plates are needed, but the file allows 5",
  }

  expect plates_for(lines, "plates up to 1") fails Mistake {
    line: none,
    message: "6 plates are needed, but the file allows 1",
  }
}

test "without a plates line, too much is refused by its count of wells" {
  expect plates_for(
    "test all with trout repeats 8\ncontrol dna with trout",
    limit: "",
  ) fails Mistake { line: none, message: "17 wells are needed, but the plate has 8" }
}

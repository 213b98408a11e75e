import ./testing/examples { Setup, eel, experiment_of, p20, p200, qpcr, qpcr_lab, trout }
import ./plan { Plan }
import ./syntax { Mistake }
import ./transfers

const recipes: Str = """
  recipe trout
    water 5 uL
    buffer 3 uL
    enzyme 1 uL
    sample 2 uL
  recipe eel from trout
    probe 1 uL
  """

// The lines begin at line 14.
fn plan_for(lines: Str) -> Plan { plan.compile(experiment_of("{recipes}\n{lines}")) }

// Spells each plate with the number of each well's sample. A blank is B.
fn plates_for(lines: Str) -> List<Text> {
  plan_for(lines).plates.map(
    plate => plate.wells
      .map(well => match well?.subject {
        some(:sample(sample)) => "{sample}"
        some(:blank(_)) => "B"
        none => "-"
      })
      .join("")
  )
}

test "a withdrawn sample's wells are empty on every plate, and the others stay" {
  lines = "plates up to 2\nsample dna\ntest all with trout, eel repeats 3\n"
    + "control dna with trout\nblank water with trout, eel"
  expect plates_for(lines) == ["2000111B", "000111-B"]
  expect plates_for("{lines}\nwithdraw weir") == ["2---111B", "---111-B"]
  expect plates_for("{lines}\nwithdraw weir, ford") == ["2------B", "-------B"]
}

test "a plate with nothing left is kept, and has no steps" {
  lines = "plates up to 2\ntest all with trout repeats 5\nwithdraw weir"
  expect plates_for(lines) == ["--------", "11111---"]
  expect plan_for(lines).plates[0].steps == []
  expect plan_for("{lines}, ford").supplies == []
}

const with_controls: Str = """
  plates up to 2
  sample dna, tissue
  test weir with trout repeats 5
  test ford with eel repeats 5
  control dna with trout, eel
  control tissue with eel
  """

test "a control can't be withdrawn while any plate tests one of its recipes" {
  control = each("dna", "tissue")
  expect plan_for(
    "{with_controls}\nwithdraw weir\nwithdraw {control}\nwithdraw {control}"
  ) fails Mistake {
    line: 21,
    message: "'{control}' can't be withdrawn, since it's a control for recipe 'eel', which is still tested",
  }
}

test "a control can be withdrawn along with its recipes' samples" {
  expect plates_for("{with_controls}\nwithdraw tissue, ford") == ["200000--", "2-------"]
  expect plates_for("{with_controls}\nwithdraw dna, weir, ford") == ["--------", "-3------"]
}

test "withdrawing makes no room" {
  lines = "test all with trout repeats 5\nwithdraw ford"
  expect plan_for(lines) fails Mistake { message: "10 wells are needed, but the plate has 8", .. }
  expect plan_for("{lines}\nplates up to 1") fails Mistake {
    message: "2 plates are needed, but the file allows 1",
    ..,
  }
}

test "a withdrawn sample isn't a supply, and can't be short" {
  found = plan_for("sample mill have 0 uL\ntest ford, mill with trout\nwithdraw mill")
  expect found.supplies.map(supply => supply.stock.name) == ["water", "buffer", "enzyme", "ford"]
}

test "a recipe with no well left needn't be measurable" {
  lines = "recipe pike\n  sample 0.1 uL\ntest weir with pike\ntest ford with trout\nwithdraw weir"
  expect plates_for(lines) == ["-1------"]
}

test "mixes that are chosen afresh are those of a file that never had the sample" {
  pike = "recipe pike from trout\n  enzyme 2 uL"
  own = each("test weir with trout repeats 3", "test weir with trout, eel repeats 3")
  lost = "test ford with {each("eel", "pike", "pike, eel")}\nwithdraw ford"
  expect mixing("{pike}\n{lost}\n{own}") == mixing("{pike}\n{own}")
}

fn mixing(lines: Str) -> List<transfers.Transfer> {
  moves = plan_for(lines).plates[0].steps.map(step => step.transfer)
  moves.filter(transfer => transfer.to is :mix(_))
}

// A mix that has the dye takes 20 portions, however few wells it's for.
fn dyed_plan(assay: Str, lines: Str) -> Plan {
  setup = Setup {
    ..qpcr_lab,
    plate: "5 x 8",
    pipettes: [p20, p200],
    tube: 500,
    ingredients: "assay {assay}",
  }

  dyed = "ingredient water, master-mix, dye, probe\n{qpcr}\n  dye 0.1 uL\n{trout}\n{eel}"
  plan.compile(experiment_of("{dyed}\n{lines}", setup))
}

test "a tube that had enough still has, once a sample is withdrawn" {
  lines = "test all with trout repeats 3\ntest ford with eel repeats 3\nblank water with trout"
  expect dyed_plan("have 25 uL", "{lines}\n{each("", "withdraw ford")}").supplies[0].needed == 21
}

test "every tube still has its blanks, once a sample is withdrawn" {
  lines = """
    recipe a from trout
    recipe b from trout
    test all with trout, a, b repeats 4
    blank water with trout, a, b
    {each("", "withdraw ford")}
    """
  expect dyed_plan("", lines).plates[0].unvouched == Set()
}

// Trout needs two mixes, which are only found while eel shares the first.
fn two_mix_plan(lines: Str) -> Plan {
  plan.compile(
    experiment_of(
      """
        recipe eel
          probe 0.1 uL
          buffer 2 uL
          sample 2 uL
        recipe trout from eel
          primer 1.5 uL
          enzyme 1.5 uL
        test weir with trout
        test ford with eel repeats 3
        {lines}
        """,
      Setup { plate: "1 x 4", well: 20, pipettes: [p20], tube: 50, unusable: 0 },
    )
  )
}

test "a recipe that could be measured still can, once a sample is withdrawn" {
  expect two_mix_plan(each("", "withdraw ford")) succeeds
}

test "a control can't be withdrawn from a plan that's kept, even if its recipe has another" {
  lines = """
    plates up to 2
    sample mill, dna, tissue
    recipe pike
      sample 2 uL
    test mill with pike
    control dna, tissue with pike
    withdraw ford
    """
  expect two_mix_plan(lines).plates.size == 2
  expect two_mix_plan("{lines}, dna") fails Mistake {
    message: "'dna' can't be withdrawn, since it's a control for recipe 'pike', which is still tested",
    ..,
  }
}

test "a tube goes once nothing draws from it, along with any that only went into it" {
  moves = [
    Transfer { from: :reagent(:ingredient(0)), to: :mix(0), volume: 9 },
    Transfer { from: :reagent(:mix(0)), to: :mix(1), volume: 8 },
    Transfer { from: :reagent(:ingredient(0)), to: :mix(2), volume: 7 },
    Transfer { from: :reagent(:mix(1)), to: :well(0), volume: 6 },
    Transfer { from: :reagent(:mix(2)), to: :well(1), volume: 5 },
  ]

  var left = moves_left([none, Reaction { recipe: 0, subject: :sample(1) }], moves)
  expect transfers.number_tubes_from(edit left, 4) == 5
  expect left == [
    Transfer { from: :reagent(:ingredient(0)), to: :mix(4), volume: 7 },
    Transfer { from: :reagent(:mix(4)), to: :well(1), volume: 5 },
  ]
}

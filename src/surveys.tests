// Generated surveys, with what their plates should end up holding.
import ./bench { Lab }

// Some of these make premixing hard. Volumes are in hundredths of a microliter.
pub table Kit | least: Int | most: Int | other_least: Int | other_most: Int | tube: Int
    | unusable: Int {
  usual       | 50  | 1000 | 2000 | 20000 | 150000 | 1000
  small_tubes | 50  | 1000 | 2000 | 20000 | 6000   | 500
  tiny_tubes  | 20  | 200  | 200  | 2000  | 1500   | 0
  wasteful    | 50  | 1000 | 2000 | 20000 | 20000  | 15000
  narrow      | 100 | 125  | 700  | 800   | 150000 | 1000
  fixed       | 100 | 100  | 250  | 250   | 50000  | 300
}

// The pipettes that a lab may have beside its kit's two.
pub table Model | least: Int | most: Int {
  p20           | 200        | 2000
  p2            | 20         | 200
  p1000         | 10000      | 100000
  fixed5        | 500        | 500
}

pub table Measure | hundredths: Int {
  one             | 100
  large           | 1000
  odd             | 251
  usual           | 250
  tiny            | 5
}

pub type Ingredient = water | buffer | enzyme | primer | probe | dye
pub type Subject = weir | ford | mill | blank
pub type Repeats = Int where 1 <= it <= 6
pub type Spare = Int where 0 <= it <= 30
pub type Doses = List<(Ingredient, Measure)>

// Each recipe changes a few lines of a common base, or of the recipe before it.
pub data Variation {
  follows_last: Bool,
  changes: Doses,
  sample: Measure,
  wells: List<(Subject, Repeats)>,
}

pub data Survey {
  kit: Kit,
  more_pipettes: List<Model> = [],
  spare: Spare,
  base: Doses,
  variations: List<Variation>,
}

fn Survey.pipettes(self) -> Map<Text, (Int, Int)> {
  var pipettes = Map<Text, (Int, Int)>()
  pipettes["small"] = (@kit.least, @kit.most)
  pipettes["large"] = (@kit.other_least, @kit.other_most)
  for model in @more_pipettes { pipettes["{model.name}"] = (model.least, model.most) }
  pipettes
}

fn microliters(hundredths: Int) -> Text { "{hundredths / 100}.{(hundredths % 100).zero_pad(2)} uL" }

fn lines_of(doses: Doses) -> Text {
  Map.of_pairs(doses)
    .map((ingredient, measure) => "  {ingredient.name} {microliters(measure.hundredths)}\n")
    .join("")
}

pub fn Survey.source(self) -> Text {
  pipettes = @pipettes()
    .map((name, (least, most)) => "pipette {name} from {microliters(least)} to {microliters(most)}")
  var text = """
    plate 16 x 24 wells of 100 uL
    {pipettes.join("\n")}
    tubes of {microliters(@kit.tube)} unusable {microliters(@kit.unusable)}
    spare {@spare}%
    ingredient water, buffer, enzyme, primer, probe, dye
    sample weir, ford, mill
    recipe base
    {lines_of(@base)}
    """

  for at, variation in @variations {
    text.add(
      "recipe r{at} from {if variation.follows_last and at > 0 { "r{at - 1}" } else { "base" }}\n"
    )
    text.add("{lines_of(variation.changes)}  sample {microliters(variation.sample.hundredths)}\n")
    for (subject, repeats) in variation.wells {
      start = if subject == :blank { "blank water" } else { "test {subject.name}" }
      text.add("{start} with r{at} repeats {repeats}\n")
    }
  }

  text
}

pub fn Survey.lab(self) -> Lab {
  Lab {
    pipettes: @pipettes(),
    tube_capacity: @kit.tube,
    unusable: @kit.unusable,
    spare_percent: @spare,
    samples: ["weir", "ford", "mill"],
  }
}

// `transfers` is the volumes that would be pipetted with no premixing.
pub data WantedWell { label: (Text, Text), contents: Map<Text, Int>, transfers: List<Int> }

pub fn Survey.wanted_wells(self) -> List<WantedWell> {
  var wanted = List<WantedWell>(), doses = copy @base
  for at, variation in @variations {
    if not variation.follows_last { doses = @base }
    doses.extend(variation.changes)
    for (subject, repeats) in variation.wells {
      var contents =
        Map.of(doses, ((ingredient, measure)) => ("{ingredient.name}", measure.hundredths))
      transfers = contents.values() + [variation.sample.hundredths]
      contents.get_or_insert(
        if subject == :blank { "water" } else { subject.name },
        0,
      ) += variation.sample.hundredths
      label = (if subject == :blank { "BLANK" } else { "{subject.name}" }, "r{at}")
      wanted.grow_by(repeats, WantedWell { label, contents, transfers })
    }
  }

  wanted
}

// Whether the plate could be filled with no mixes at all.
pub fn Survey.is_measurable(self) -> Bool {
  pipettes = @lab().pipettes.values()
  @wanted_wells()
    .all(
      well => well.transfers.all(volume => pipettes.any(((least, most)) => any count in 1..volume {
        least * count <= volume <= most * count
      }))
    )
}

// Small recipe files for tests, and short ways to see what comes of a file.
import ../compiler { compile }
import ../experiment { Experiment }
import ../parser
import ../syntax { Mistake }

pub const p10: Text = "P10 from 0.5 uL to 10 uL"
pub const p20: Text = "P20 from 2 uL to 20 uL"
pub const p200: Text = "P200 from 20 uL to 200 uL"

// What a file declares above a test's own lines. The volumes are in microliters.
pub data Setup {
  plate: Text = "2 x 4",
  well: Int = 200,
  pipettes: List<Text> = [p10, p200],
  tube: Int = 1500,
  unusable: Int = 10,
  ingredients: Text = "water, buffer, enzyme, primer, probe",
  samples: Text = "weir, ford",
}

// With two pipettes, a test's own lines begin at line 7.
pub fn source(lines: Str, setup: Setup = Setup {}) -> Text {
  """
    plate {setup.plate} wells of {setup.well} uL
    {setup.pipettes.map(pipette => "pipette {pipette}").join("\n")}
    tubes of {setup.tube} uL unusable {setup.unusable} uL
    ingredient {setup.ingredients}
    sample {setup.samples}
    {lines}

    """
}

pub fn experiment_of(lines: Str, setup: Setup = Setup {}) -> Experiment {
  parser.parse(source(lines, setup))
}

// A lab for the three recipes below.
pub const qpcr_lab = Setup {
  pipettes: [p10, "P200 from 10 uL to 200 uL"],
  ingredients: "water, master-mix, assay, probe",
  samples: "weir, ford, mill",
}

pub const qpcr: Str = "recipe qpcr\n  master-mix 10 uL\n  sample 2 uL\n  water to 20 uL"
pub const trout: Str = "recipe trout from qpcr\n  assay 1 uL"
pub const eel: Str = "recipe eel from qpcr\n  probe 1 uL"

pub fn refusal(file: Str) -> Text? {
  _ = compile(file) catch mistake { return mistake.message }
  none
}

// The plan for a file, or else its mistake.
pub fn printed_for(file: Str) -> Text {
  compile(file).report catch mistake { spelled(mistake) }
}

// The mistake that's found by just reading a file.
pub fn mistake_in_file(file: Str) -> Text {
  _ = parser.parse(file) catch mistake { return spelled(mistake) }
  "no mistake"
}

// A mistake that's about the whole file gets line 0.
fn spelled(mistake: Mistake) -> Text { "{mistake.line else 0}: {mistake.message}" }

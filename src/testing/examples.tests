// Small recipe files for tests.
import ../compiler { compile }
import ../experiment { Experiment }
import ../parser

pub const usual_equipment: Str = """
  plate 2 x 4 wells of 200 uL
  pipette P10 from 0.5 uL to 10 uL
  pipette P200 from 20 uL to 200 uL
  tubes of 1500 uL unusable 10 uL
  """

// Every name that a test needs is declared, and its own lines begin at line 7.
pub fn source(lines: Str, equipment: Str = usual_equipment) -> Text {
  "{equipment}\ningredient water, buffer, enzyme, primer, probe\nsample weir, ford\n{lines}\n"
}

pub fn experiment_of(lines: Str, equipment: Str = usual_equipment) -> Experiment {
  parser.parse(source(lines, equipment))
}

// One tube of mix serves 82 wells, which is just what the samples take.
pub fn full_tube_with(blanks: Int) -> Text {
  """
    plate 8 x 12 wells of 200 uL
    pipette P10 from 0.5 uL to 10 uL
    pipette P200 from 10 uL to 200 uL
    pipette P1000 from 100 uL to 1000 uL
    tubes of 1.5 mL unusable 10 uL
    ingredient water, master-mix, assay
    sample weir, ford
    recipe trout
      master-mix 10 uL
      assay 1 uL
      sample 2 uL
      water to 20 uL
    test all with trout repeats 41
    blank water with trout repeats {blanks}
    """
}

pub fn refusal(source: Str) -> Text? {
  _ = compile(source) catch mistake { return mistake.message }
  none
}

pub fn printed_for(source: Str) -> Text {
  compile(source).report catch mistake { "{mistake.line else 0}: {mistake.message}" }
}

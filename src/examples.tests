// Small recipe files for tests.
import ./experiment { Experiment }
import ./parser

pub const usual_equipment: Str = """
  plate 2 x 4 wells of 200 uL
  pipette P10 from 0.5 uL to 10 uL
  pipette P200 from 20 uL to 200 uL
  tubes of 1500 uL unusable 10 uL
  """

// Every name that a test needs is declared, and its own lines begin at line 7.
pub fn source(lines: Str, equipment: Str = usual_equipment) -> Text {
  "{equipment}\ningredient water, buffer, enzyme, primer, probe\nsample weir, ford\n{lines}\n"
}

pub fn experiment_of(lines: Str, equipment: Str = usual_equipment) -> Experiment {
  parser.parse(source(lines, equipment))
}

// Takes a recipe file through each stage, from its bytes to all that's printed for it.
import ./parser
import ./plan
import ./report
import ./syntax { Mistake }
import ./warnings

pub data Output { report: Text, warnings: List<Text> }

pub fn compile(source: [u8]) -> Output {
  text = source.utf8() else fail Mistake { line: none, message: "the file isn't UTF-8 text" }
  experiment = parser.parse(text)
  compiled = plan.compile(experiment)
  Output {
    report: report.text(experiment, compiled),
    warnings: warnings.find(experiment, compiled),
  }
}

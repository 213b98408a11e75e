// aliquot FILE
//
// Compiles a recipe file, and prints the plan for filling its plates.
import cli
import io
import ./parser
import ./plan
import ./report
import ./syntax { Mistake }
import ./warnings

// Compiles lab recipes into a plate map, a transfer list and a tip count.
data Options {
  file: cli.FileOrDash,  // the recipe file, or - for standard input
}

Options is cli.Cli { file as "FILE" }

data Output { report: Text, warnings: List<Text> }

fn compile(source: [u8]) -> Output {
  text = source.utf8() else fail Mistake { line: none, message: "the file isn't UTF-8 text" }
  experiment = parser.parse(text)
  compiled = plan.compile(experiment)
  Output {
    report: report.text(experiment, compiled),
    warnings: warnings.find(experiment, compiled),
  }
}

fn main() -> u8 {
  options = cli.read<Options>("aliquot") catch e { return cli.report(e) }
  source = io.reader_or_stdin(options.file.path()).read_all() catch e {
    return io.report(2, "aliquot: {e}")
  }

  output = compile(source) catch mistake {
    line = if mistake.line is some(number) { ":{number}" } else { "" }
    io.print_error("{options.file.text()}{line}: {mistake.message}")
    return 1
  }

  io.write_stdout(output.report) catch e {
    return io.report(3, "aliquot: the plan is incomplete: {e}")
  }

  // These come last, so that the plan doesn't scroll them out of sight.
  for warning in output.warnings { io.print_error("{options.file.text()}: warning: {warning}") }

  0
}

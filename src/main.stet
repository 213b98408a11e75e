// aliquot FILE
//
// Compiles a recipe file, and prints the plan for filling its plates.
import cli
import io
import ./compiler

// Compiles lab recipes into a plate map, a transfer list and a tip count.
data Options {
  file: cli.FileOrDash,  // the recipe file, or - for standard input
}

Options is cli.Cli { file as "FILE" }

fn main() -> u8 {
  options = cli.read<Options>("aliquot") catch e { return cli.report(e) }
  source = io.reader_or_stdin(options.file.path()).read_all() catch e {
    return io.report(2, "aliquot: {e}")
  }

  output = compiler.compile(source) catch mistake {
    line = if mistake.line is some(number) { ":{number}" } else { "" }
    io.print_error("{options.file.text()}{line}: {mistake.message}")
    return 1
  }

  io.write_stdout(output.report) catch e {
    return io.report(3, "aliquot: the plan is incomplete: {e}")
  }

  // These come last, so that the plan doesn't scroll them out of sight.
  for warning in output.warnings { io.print_error("{options.file.text()}: warning: {warning}") }

  0
}

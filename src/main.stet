// The command: it reads the files, and leaves the optics to the other modules.
import cli
import io
import system
import ./descent
import ./design { Design }
import ./glass
import ./prescription
import ./report

// Sharpens a lens design, by adjusting the values that are marked with * in its prescription.
data Options {
  lens: cli.File,
  catalog: cli.File,  // the glasses, as CSV with the columns name, nF, nd and nC
  steps: Size = 500,  // stop adjusting after this many steps. With 0, the lens is only measured
}

Options is cli.Cli { lens as "LENS", catalog as "-c --catalog FILE" }

// The ways that a run can fail. Each one holds the message for the user.
type Failure = bad_input(Text) | write_failed(Text)

fn read_text(file: cli.File) -> Text {
  io.read_text(file.path()) catch e { fail Failure.bad_input("{e.unquoted()}") }
}

fn read_design(options: Options) -> Design {
  catalog_text = read_text(options.catalog)
  lens_text = read_text(options.lens)
  catalog = glass.read_catalog(catalog_text) catch e {
    fail Failure.bad_input("{options.catalog}: {e.message}")
  }

  entered = prescription.parse(lens_text, catalog) catch e {
    fail Failure.bad_input("{options.lens}: {e.message}")
  }

  Design(entered, entered.lens) catch refusal {
    fail Failure.bad_input("{options.lens}: {report.explain(refusal, entered.lens)}")
  }
}

fn run(options: Options) {
  start = read_design(options)
  var best = copy start
  steps = descent.descend(edit best, options.steps)
  io.with_stdout(add => add(report.describe(start, best, steps))) catch e {
    fail Failure.write_failed("the report is incomplete: {e}")
  }
}

fn report_error(exit_code: u8, message: Str) -> u8 {
  io.report(exit_code, "sharpen: {system.unquoted_line(message)}")
}

fn main() -> u8 {
  options = cli.read<Options>("sharpen") catch e { return cli.report(e) }
  run(options) catch failure {
    return match failure {
      :bad_input(message) => report_error(2, message)
      :write_failed(message) => report_error(3, message)
    }
  }

  0
}

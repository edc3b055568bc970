// The command: it reads the files, and leaves the optics to the other modules.
import cli
import io
import system
import ./attempt { Effort }
import ./clear_beam { clear_width }
import ./design { Design, is_no_worse }
import ./glass { Glass }
import ./grid { Grid, Spacing }
import ./picture { is_lit }
import ./prescription
import ./report
import ./rewriting
import ./search
import ./spots
import ./swaps { Onlooker }
import ./wording

// Nothing is written except by `run`, so its claims cover every file.
claim never uses files except [files.read, run]

// Sharpens a lens design, by adjusting the values that are marked with * in its prescription.
data Options {
  lens: cli.File,
  catalog: cli.File,  // the glasses, as CSV with the columns name, nF, nd and nC
  out: cli.File,      // the folder to save improved.lens and spots.svg in
  steps: Size = 500,  // the most steps in each descent. With 0, the lens is only measured
  rounds: Size = 10,  // the most times to go through the catalog. With 0, no glass is swapped
  grid: Spacing?,     // change each radius and thickness only to a multiple of this, such as 0.01
}

Options is cli.Cli {
  lens as "LENS", catalog as "-c --catalog FILE", out as "-o --out FOLDER", grid as "--grid MM"
}

fn Options.lens_path(self) -> Path { "{@out.path()}/improved.lens" }
fn Options.spots_path(self) -> Path { "{@out.path()}/spots.svg" }
fn Options.chosen_grid(self) -> Grid? { Grid { spacing: try @grid } }

// A run can also fail with an `io.Error`, if it can't write its results.
type Failure = bad_input(Text) | missed(Text)

fn read_text(path: Path) -> Text {
  io.read_text(path) catch e { fail Failure.bad_input("{e.unquoted()}") }
}

data Input { catalog: List<Glass>, text: Text, design: Design }

fn read_input(options: Options) -> Input {
  catalog_text = read_text(options.catalog.path())
  text = read_text(options.lens.path())
  catalog = glass.read_catalog(catalog_text) catch e {
    fail Failure.bad_input("{options.catalog}: {e.message}")
  }

  entered = prescription.parse(text, catalog) catch e {
    fail Failure.bad_input("{options.lens}: {e.message}")
  }

  design = Design(entered, entered.lens) catch refusal {
    fail Failure.bad_input("{options.lens}: {report.explain(refusal, entered.lens)}")
  }

  // The blur leaves a dark field out, so a search would sharpen the others at its expense.
  dark = design.dark_fields()
  if options.steps > 0 and not dark.is_empty() {
    fail Failure.bad_input("{options.lens}: {report.explain_dark(dark)}")
  }

  Input { catalog, text, design }
}

// Finds out about a bad --out before the search, which may be long.
fn prepare_output(options: Options, outputs: [Path]) {
  io.make_folders(options.out.path())
  for output in outputs {
    if io.is_same_file(output, options.lens.path())
        or io.is_same_file(output, options.catalog.path()) {
      fail Failure.bad_input("{output} is an input, so choose another folder for --out")
    }
  }
}

// A large catalog can take minutes, so someone who's watching is told how it's going.
type AtTerminal {}

AtTerminal is Onlooker {
  fn announce(self, round: Int, at: Int, blur: F64) {
    if not Terminal.is_terminal(:error) { return }
    micrometers = report.micrometers(blur)
    io.print_error(
      "round {round + 1}: blur {micrometers} µm, trying glasses after surface {at + 1}"
    )
  }
}

spec fn are_the_two_files(options: Options, entered: Design, found: Design) -> Bool {
  is_no_worse(entered, found)
    and (any io.read_text(path, _) returned given {
      path == options.lens.path()
        and wording.describes(given, entered.lens)
        and wording.lists(given, entered.prescription.requirements)
    })
    and any io.save(path, saved, _) returned _ {
      path == options.lens_path() and wording.describes(saved, found.lens)
    }
}

fn run(options: Options) {
  claim never uses files except [files.read, io.make_folders, io.save]

  // Each file that's saved is the diagrams, or a prescription that honors the one that was given.
  claim before io.save(path, saved, _) {
    (path == options.spots_path() and any spots.draw(_, _) returned svg { saved == svg.bytes })
      or (path == options.lens_path() and any io.read_text(from, _) returned given {
        from == options.lens.path() and wording.honors(given, saved)
      })
  }

  // With a grid, each radius and thickness that's changed in the file is a multiple of it.
  claim before io.save(path, saved, _) {
    if options.grid is some(spacing) and path != options.spots_path() {
      any io.read_text(from, _) returned given {
        from == options.lens.path() and wording.keeps_to_grid(given, saved, Grid { spacing })
      }
    }
  }

  // The lens that's saved has light in every field, unless it's the very one that was entered.
  claim before io.save(path, saved, _) {
    path == options.spots_path() or any rewriting.rewrite(_, lens, _) returned text {
      saved == text.bytes
        and (is_lit(lens) or any read_input(_) returned read { identical(lens, read.design.lens) })
    }
  }

  // The report and the diagrams are of the lenses in those two files.
  claim before report.describe(entered, found, _, _) { are_the_two_files(options, entered, found) }
  claim before spots.draw(entered, found) { are_the_two_files(options, entered, found) }
  claim if succeeds {
    (any io.save(path, _, _) returned _ { path == options.spots_path() })
      and any report.describe(_, _, _, _) returned text { io.printed() == text.bytes }
  }

  // The beam that gets through on the axis is never narrowed.
  claim before report.describe(entered, found, _, _) {
    if clear_width(entered.lens) is some(width) {
      clear_width(found.lens) is some(kept) and kept >= width
    }
  }

  // A run only succeeds if the lens that it reports does all that the file asks.
  claim if succeeds {
    any report.describe(_, found, _, _) returned _ {
      found.has_focal_length() and every is_met in found.is_met { is_met }
    }
  }

  input = read_input(options)
  prepare_output(options, [options.lens_path(), options.spots_path()])

  var best = copy input.design
  effort = Effort { steps: options.steps, rounds: options.rounds }
  grid = options.chosen_grid()
  progress = with Onlooker = AtTerminal {} {
    search.improve(edit best, input.catalog, effort, grid)
  }

  improved = rewriting.rewrite(input.text, best.lens, input.catalog)
  proof design.files_keep_the_rules(input.text, improved, best)
  io.save(options.lens_path(), improved)
  io.save(options.spots_path(), spots.draw(input.design, best))
  io.with_stdout(add => add(report.describe(input.design, best, progress, grid)))
  if not best.has_focal_length() or not best.meets_all() {
    fail Failure.missed(report.explain_missed(best))
  }
}

fn report_error(exit_code: u8, message: Str) -> u8 {
  io.report(exit_code, "sharpen: {system.unquoted_line(message)}")
}

fn main() -> u8 {
  claim if result == 0 and run called { run returned _ }

  options = cli.read<Options>("sharpen") catch e { return cli.report(e) }
  run(options) catch e {
    return match e {
      Failure(:missed(message)) => report_error(1, message)
      Failure(:bad_input(message)) => report_error(2, message)
      io.Error(error) => report_error(3, "{error.unquoted()}")
    }
  }

  0
}

// The command line, and all reading and printing. The other modules use no ports.
import cli
import io
import printf
import system
import ./allowances { Allowance, LegLimit }
import ./atlas { Atlas }
import ./charts { Chart, Shape }
import ./findings { Findings, Limits, default_limits }
import ./lengths { Unit }
import ./reports { Report, Style }
import ./syntax { Mistake }
import ./tours { Itinerary }

// Reads and merges the triangular distance charts of road atlases.
// Where charts differ, the figure from the one that's named first is used.
data Options {
  units: Unit?,           // what to print distances in (default: the first chart's units)
  shape: Shape = :lower,  // which triangle to print
  // how far two charts may differ, as in 5%, 3mi or 5km
  tolerance: Allowance = default_limits.tolerance,
  // how much longer an entry may be than going through other towns
  margin: Allowance = default_limits.margin,
  longest: LegLimit?,  // the most to drive in a day, as in 150mi or 240km
  brief: Bool,  // leave off the notes under the triangle, except on disagreements and spellings
  command: Command,
}

type Command =
  | check(charts: ChartFiles)                            // list likely copying errors
  | merge(charts: ChartFiles)                            // print one triangle of all the towns
  | tour(itinerary: cli.FileOrDash, charts: ChartFiles)  // total a trip, and chart its stops
  | plan(itinerary: cli.FileOrDash, charts: ChartFiles)  // tour the stops in their best order

type ChartFiles = List<cli.File> where it.size > 0

Options is cli.Cli {
  units as "--units",
  shape as "--shape",
  tolerance as "--tolerance AMOUNT",
  margin as "--margin AMOUNT",
  longest as "--longest DISTANCE",
  brief as "--brief",
  command as "COMMAND"
}

const exit_needs_attention: u8 = 1
const exit_bad_input: u8 = 2
const exit_output_lost: u8 = 3

data BadInput { message: Text }

// Names the file and the line that have to be mended.
fn BadInput.in_file(name: Str, mistake: Mistake) -> BadInput {
  place = if mistake.line is some(line) { "{name} line {line}" } else { "{name}" }
  BadInput { message: "{place}: {mistake.message}" }
}

// Reads a file, or standard input if there's no path.
fn load<T: Owned>(path: Path?, name: Str, parse: fn(Str) -> T fails Mistake) -> T {
  bytes = io.reader_or_stdin(path).read_all() catch e { fail BadInput { message: e.unquoted() } }
  text = bytes.utf8() else fail BadInput { message: "{name}: save this as plain text, in UTF-8" }
  parse(text) catch mistake { fail BadInput.in_file(name, mistake) }
}

fn load_chart(file: cli.File) -> Chart {
  name = printf.replace_control_chars(file.text())
  load(file.path(), name, text => charts.read(name, text))
}

fn load_itinerary(atlas: Atlas, file: cli.FileOrDash) -> Itinerary {
  claim if succeeds { tours.is_tour(result.stops) }

  load(file.path(), file.text(), text => tours.read_itinerary(atlas, text))
}

fn run(options: Options) -> Report {
  files = match options.command {
    :check(named) | :merge(named) | :tour(_, named) | :plan(_, named) => named
  }

  all_charts = files.map(file => load_chart(file))
  atlas = Atlas.of(all_charts)
  unit = options.units else all_charts[0].unit
  style = Style { unit, shape: options.shape, is_brief: options.brief }
  findings = Findings.of(atlas, Limits { tolerance: options.tolerance, margin: options.margin })
  match options.command {
    :check(_) => reports.check(atlas, findings, unit)
    :merge(_) => reports.merged(atlas, findings, style)
    :tour(file, _) => {
      itinerary = load_itinerary(atlas, file)
      reports.tour(atlas, findings, itinerary.stops, options.longest, style)
    }
    :plan(file, _) => {
      itinerary = load_itinerary(atlas, file)

      // It fails if there are too many stops in a row, which has to be mended in the itinerary.
      reports.plan(atlas, findings, itinerary, options.longest, style) catch mistake {
        fail BadInput.in_file(file.text(), mistake)
      }
    }
  }
}

fn main() -> u8 {
  options = cli.read<Options>("mileage") catch e { return cli.report(e) }
  report = run(options) catch e {
    return io.report(exit_bad_input, "mileage: {system.unquoted_line(e.message)}")
  }

  io.with_stdout(add => add(report.text)) catch e {
    return io.report(exit_output_lost, "mileage: the output is incomplete: {e}")
  }

  if report.needs_attention { exit_needs_attention } else { 0 }
}

// The command line, and all reading and printing. The other modules use no ports.
import cli
import io
import printf
import system
import ./atlas { Atlas }
import ./charts { Chart, Shape }
import ./lengths { Unit }
import ./reports
import ./syntax { Mistake }

// Reads and merges the triangular distance charts of road atlases.
// Where charts differ, the figure from the one that's named first is used.
data Options {
  units: Unit?,           // what to print distances in (default: the first chart's units)
  shape: Shape = :lower,  // which triangle to print
  command: Command,
}

type Command =
  | merge(charts: ChartFiles)  // print one triangle of all the towns

type ChartFiles = List<cli.File> where it.size > 0

Options is cli.Cli { units as "--units", shape as "--shape", command as "COMMAND" }

const exit_bad_input: u8 = 2
const exit_output_lost: u8 = 3

data BadInput { message: Text }

// Reads a file, or standard input if there's no path. A failure names the file and the line.
fn load<T: Owned>(path: Path?, name: Str, parse: fn(Str) -> T fails Mistake) -> T {
  bytes = io.reader_or_stdin(path).read_all() catch e { fail BadInput { message: e.unquoted() } }
  text = bytes.utf8() else fail BadInput { message: "{name}: save this as plain text, in UTF-8" }
  parse(text) catch mistake {
    place = if mistake.line is some(line) { "{name} line {line}" } else { "{name}" }
    fail BadInput { message: "{place}: {mistake.message}" }
  }
}

fn load_chart(file: cli.File) -> Chart {
  name = printf.replace_control_chars(file.text())
  load(file.path(), name, text => charts.read(name, text))
}

fn run(options: Options) -> Text {
  :merge(files) = options.command
  all_charts = files.map(file => load_chart(file))
  atlas = Atlas.of(all_charts)
  style = reports.Style { unit: options.units else all_charts[0].unit, shape: options.shape }
  reports.merged(atlas, style)
}

fn main() -> u8 {
  options = cli.read<Options>("mileage") catch e { return cli.report(e) }
  text = run(options) catch e {
    return io.report(exit_bad_input, "mileage: {system.unquoted_line(e.message)}")
  }

  io.with_stdout(add => add(text)) catch e {
    return io.report(exit_output_lost, "mileage: the output is incomplete: {e}")
  }

  0
}

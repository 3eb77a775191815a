import cli
import csv
import io
import system
import ./analysis
import ./density { Radius }
import ./families { MinSize }
import ./faults { BadSurvey, Fault }
import ./gathering { Reach }
import ./plot
import ./report
import ./sets { NamedSet }

// Plots a survey of faults on a stereonet, and finds its families. FILE, or standard input, is a
// CSV table with the columns strike (right-hand rule) or dip_direction, dip, and optionally name.
// A dip direction is a number, or a compass point for the side that the fault dips to.
data Options {
  file: cli.File?,
  out: cli.File?,                    // save to this file instead of printing
  format: Format = :svg,             // the plot, or a report that lists every fault
  title: Text = "Fault directions",  // the plot's heading
  radius: Radius = 20.0,             // the radius of the counting circle
  min_size: MinSize = 5,             // the fewest faults that make a family
  sets: List<cli.AnyText>,           // name a set, as NAME:STRIKE/DIP[SIDE][:CONE]
  gather: Reach?,                    // let scattered faults join a family that's this near
}

type Format = svg | text

Options is cli.Cli {
  file as "FILE",
  format as "--format",
  gather as "--gather DEGREES",
  out as "-o --out FILE",
  radius as "--radius DEGREES",
  sets as "--set SET"
}

// Each case holds the message for the user.
type Failure = bad_set(Text) | bad_survey(Text) | read_failed(Text) | write_failed(Text)

fn read_sets(options: [cli.AnyText]) -> List<NamedSet> {
  sets.parse(options.map(option => option.text())) catch bad {
    fail Failure.bad_set("--set \"{bad.option}\": {bad.problem.message}")
  }
}

fn read_survey(file: Path?) -> List<Fault> {
  bytes = io.reader_or_stdin(file).read_all() catch e { fail Failure.read_failed("{e}") }
  faults.parse(faults.decode(bytes)) catch e {
    fail Failure.bad_survey(match e {
      BadSurvey(bad) => "line {bad.line}: {bad.problem.message}"
      csv.ParseError(bad) => "line {bad.line}: {bad.kind.message()}"
    })
  }
}

const max_header_bytes = 1 << 20

// A pipe doesn't say which file it came from, so a survey is known by its header.
fn holds_survey(path: Path) -> Bool {
  stat = io.stat(path) else return false
  if stat.kind is not :file { return false }
  var reader = io.reader(path)
  _ = reader.fill(max_header_bytes)
  faults.starts_with_header(reader.buffered().utf8_lossy())
}

fn write_output(output: Str, out: Path?) {
  if out is some(path) and holds_survey(path) {
    fail Failure.write_failed("--out would overwrite the measurements")
  }

  io.save_or_print(out, add => add(output))
}

fn run(options: Options) {
  named_sets = read_sets(options.sets)
  survey = read_survey(options.file?.path())
  findings = analysis.analyze(survey, options.radius, options.min_size, named_sets, options.gather)
  output = match options.format {
    :svg => plot.draw(findings, options.title)
    :text => report.write(findings)
  }

  write_output(output, options.out?.path()) catch io.Error(e) { fail Failure.write_failed("{e}") }
}

fn report_error(exit_code: u8, message: Str) -> u8 {
  io.report(exit_code, "stereonet: {system.unquoted_line(message)}")
}

fn main() -> u8 {
  options = cli.read<Options>("stereonet") catch e { return cli.report(e) }
  run(options) catch failure {
    return match failure {
      :bad_set(message) => report_error(2, message)
      :bad_survey(message) => report_error(1, message)
      :read_failed(message) => report_error(2, message)
      :write_failed(message) => report_error(3, message)
    }
  }

  0
}

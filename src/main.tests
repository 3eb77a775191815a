// These tests run the real main on a simulated machine, to check its options and files. Those in
// end_to_end/ share their helpers, and have a file for each other subject.
import server/scenarios { CommandResult, read_file, run_command, start_command, write_file }

const survey = """
  name,strike,dip
  a,010,86
  b,190,86
  c,100,40
  d,012,90
  e,100,44
  f,008,90
  stray,250,45
  g,100,42
  """

const expected_report = """
  8 faults: 2 families, 1 scattered

  F1: 4 faults, spread 3°, average strike 010°, vertical
    a: strike 010°, dip 86° E
    b: strike 190°, dip 86° W
    d: strike 012°, vertical
    f: strike 008°, vertical

  F2: 3 faults, spread 2°, average strike 100°, dip 42° S
    c: strike 100°, dip 40° S
    e: strike 100°, dip 44° S
    g: strike 100°, dip 42° S

  Scattered
    stray: strike 250°, dip 45° NNW

  Angles between average planes
    F1 and F2: 90°

  """

pub fn with_tool(scene: fn()) {
  scenarios.run(main, autostart: false, files: [("in.csv", survey)], scene)
}

pub fn refusal(exit_code: u8, message: Str) -> CommandResult {
  CommandResult { exit_code, stderr: "stereonet: {message}\n" }
}

pub fn check_report(options: Str, input: Str, report: Str) {
  with_tool(() => {
    expect run_command("--format text {options}", input: input) == CommandResult { stdout: report }
  })
}

pub fn check_refusal(options: Str, input: Str, exit_code: u8, message: Str) {
  with_tool(() => {
    expect run_command("--format text {options}", input: input) == refusal(exit_code, message)
  })
}

test "the report is printed or saved, from a file or standard input" with scenarios {
  with_tool(() => {
    expect run_command("--format text --min-size 3", input: survey)
      == CommandResult { stdout: expected_report }
    expect run_command("in.csv --format text --min-size 3 -o out") == CommandResult {}
    expect read_file("out") == expected_report
  })
}

test "the plot is the default, and takes a title" with scenarios {
  with_tool(() => {
    expect run_command("in.csv -o out.svg --title 'Wonji & Afar'") == CommandResult {}
    expect read_file("out.svg") is some(svg)
      and svg.starts_with("<svg ")
      and svg.contains(">Wonji &amp; Afar</text>")
  })
}

test "files that can't be used are named" with scenarios {
  with_tool(() => {
    expect run_command("x") == refusal(2, `"x": no such file or folder`)
    expect run_command("in.csv -o x/y") == refusal(3, `"x/y": no such file or folder`)
  })
}

test "an option out of range is refused" with scenarios {
  option = each("--radius 4.9", "--radius 46", "--radius nan", "--min-size 0")
  with_tool(() => { expect run_command("in.csv {option}").exit_code == 2 })
}

test "a reader that goes away ends the tool with 141" with scenarios {
  with_tool(() => {
    process = start_command("in.csv")
    process.close_output()
    expect process.wait_for_exit(1m) == 141
  })
}

const would_overwrite = "--out would overwrite the measurements"

test "--out never replaces the survey that's read, from a file or standard input" with scenarios {
  options = each("in.csv -o ./in.csv", "-o in.csv")
  with_tool(() => {
    expect run_command(options, input: survey) == refusal(3, would_overwrite)
    expect read_file("in.csv") == survey
  })
}

// Tables with each separator, and with each heading for the dip direction.
fn other_surveys() -> List<Text> {
  var tables = [",", ";", "\t", "|"].map(separator => survey.replace(",", separator))
  tables.push("\u{feff}\r\nDip Direction,Dip\r\nunfinished")
  tables.push("Dip Azimuth|Dip\n100|60\n")
  for heading in ["dip_direction", "Dip Dir", "DIPDIR", "dip-azimuth", "dip_quadrant", "dip_side"] {
    tables.push("{heading},dip\n280,60\n")
    tables.push("strike;dip;{heading}\n10;60;W\n")
    tables.push("{heading},dip,notes,notes\n280,60,a,b\n")
  }

  tables
}

test "--out never replaces another survey, whatever its header" with scenarios {
  set_time_limit(120s)
  options = "{each("in.csv", "")} --format {each("svg", "text")}"
  before = each(other_surveys())
  with_tool(() => {
    write_file("old.csv", before)
    expect run_command("{options} --out old.csv", input: survey) == refusal(3, would_overwrite)
    expect read_file("old.csv") == before
  })
}

test "--out replaces a report, a plot or an empty file" with scenarios {
  options = "{each("in.csv", "")} --format {each("svg", "text")}"
  before = each(expected_report, "<svg xmlns=\"http://www.w3.org/2000/svg\"/>", "")
  with_tool(() => {
    write_file("out", before)
    expect run_command("{options} -o out", input: survey) == CommandResult {}
    expect read_file("out") == run_command(options, input: survey).stdout
  })
}

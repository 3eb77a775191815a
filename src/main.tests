// These tests run the real main on a simulated machine.
import server/scenarios { CommandResult, read_file, run_command, start_command, write_file }

const survey = """
  name,strike,dip
  a,010,86
  b,190,86
  c,100,40
  d,012,90
  e,100,44
  f,008,90
  stray,250,45
  g,100,42
  """

const expected_report = """
  8 faults: 2 families, 1 scattered

  F1: 4 faults, spread 3°, average strike 010°, vertical
    a: strike 010°, dip 86° E
    b: strike 190°, dip 86° W
    d: strike 012°, vertical
    f: strike 008°, vertical

  F2: 3 faults, spread 2°, average strike 100°, dip 42° S
    c: strike 100°, dip 40° S
    e: strike 100°, dip 44° S
    g: strike 100°, dip 42° S

  Scattered
    stray: strike 250°, dip 45° NNW

  Angles between average planes
    F1 and F2: 90°

  """

fn with_tool(scene: fn()) {
  scenarios.run(main, autostart: false, files: [("in.csv", survey)], scene)
}

fn refusal(exit_code: u8, message: Str) -> CommandResult {
  CommandResult { exit_code, stderr: "stereonet: {message}\n" }
}

test "the report is printed or saved, from a file or standard input" with scenarios {
  with_tool(() => {
    expect run_command("--format text --min-size 3", input: survey)
      == CommandResult { stdout: expected_report }
    expect run_command("in.csv --format text --min-size 3 -o out") == CommandResult {}
    expect read_file("out") == expected_report
  })
}

test "the plot is the default, and takes a title" with scenarios {
  with_tool(() => {
    expect run_command("in.csv -o out.svg --title 'Wonji & Afar'") == CommandResult {}
    expect read_file("out.svg") is some(svg)
      and svg.starts_with("<svg ")
      and svg.contains(">Wonji &amp; Afar</text>")
  })
}

test "a family has five faults unless that's changed" with scenarios {
  with_tool(() => {
    expect run_command("in.csv --format text").stdout
      .starts_with("8 faults: 0 families, 8 scattered\n")
  })
}

test "a diffuse family is reported without a plane" with scenarios {
  ring = "strike,dip\n" + List.filled_by(90, step => "{step * 2},90").join("\n")
  with_tool(() => {
    report = run_command("--format text", input: ring).stdout
    expect report.contains("F1: 90 faults, spread 52°, too diffuse for an average plane\n")
  })
}

test "a name can't add lines to the report" with scenarios {
  with_tool(() => {
    report = run_command("--format text", input: "name,strike,dip\n\"a\nb\",0,0").stdout
    expect report == "1 fault: 0 families, 1 scattered\n\nScattered\n  a\u{fffd}b: horizontal\n"
  })
}

test "a bad survey is refused, and nothing is saved" with scenarios {
  with_tool(() => {
    expect run_command("-o out", input: "strike,dip\n1,2\n3,95\n")
      == refusal(1, "line 3: the dip has to be a number from 0 to 90")
    expect run_command("-o out", input: "strike,dip\n1\n")
      == refusal(1, "line 2: a row has a different number of cells than the header")
    expect run_command("-o out", input: [0xff]) == refusal(1, "line 1: the table isn't UTF-8 text")
    expect read_file("out") is none
  })
}

test "files that can't be used are named, and the survey is never overwritten" with scenarios {
  with_tool(() => {
    expect run_command("x") == refusal(2, `"x": no such file or folder`)
    expect run_command("in.csv -o x/y") == refusal(3, `"x/y": no such file or folder`)
    expect run_command("in.csv -o ./in.csv") == refusal(3, "--out would overwrite the measurements")
    expect read_file("in.csv") == survey
  })
}

test "an option out of range is refused" with scenarios {
  option = each("--radius 4.9", "--radius 46", "--radius nan", "--min-size 0")
  with_tool(() => { expect run_command("in.csv {option}").exit_code == 2 })
}

test "a reader that goes away ends the tool with 141" with scenarios {
  with_tool(() => {
    process = start_command("in.csv")
    process.close_output()
    expect process.wait_for_exit(1m) == 141
  })
}

test "the radius that's asked for finds the families, and is the one in the key" with scenarios {
  close = "name,dip_direction,dip\n"
    + "a,90,20\n".repeat(5)
    + "b,90,34\n".repeat(4)
    + "c,90,80\n".repeat(3)
  with_tool(() => {
    report = run_command("--format text --min-size 3", input: close).stdout
    expect report.starts_with("12 faults: 2 families, 0 scattered\n")
    expect run_command("--format text --min-size 3 --radius 7.5", input: close).stdout
      .ends_with("planes\n  F1 and F2: 14°\n  F1 and F3: 60°\n  F2 and F3: 46°\n")

    expect run_command("", input: close).stdout.contains("counted within 20°<")
    svg = run_command("--radius 7.5 --min-size 4", input: close).stdout
    expect svg.contains("counted within 7.5°<")
      and svg.contains(">12 faults: 2 families, 3 scattered.")
  })
}

test "a survey that comes by standard input isn't overwritten" with scenarios {
  with_tool(() => {
    expect run_command("-o in.csv", input: survey)
      == refusal(3, "--out would overwrite the measurements")
    expect read_file("in.csv") == survey
  })
}

test "--out replaces anything but a survey, wherever the input came from" with scenarios {
  source = each("in.csv", "")
  format = each("svg", "text")
  (before, is_survey) = each(
    (Text(survey), true),
    (survey.replace(",", each(";", "\t", "|")), true),
    ("\u{feff}\r\nDip Direction,Dip\r\nunfinished", true),
    (Text(expected_report), false),
    ("<svg xmlns=\"http://www.w3.org/2000/svg\"/>", false),
    ("", false),
  )
  with_tool(() => {
    write_file("out", before)
    printed = run_command("{source} --format {format}", input: survey).stdout
    saving = run_command("{source} --format {format} -o out", input: survey)
    expect saving.exit_code == if is_survey { 3 } else { 0 }
    expect read_file("out") == if is_survey { before } else { printed }
  })
}

test "a fault dips to the side that's written, from either end of its strike" with scenarios {
  input = "strike,dip,dip_dir\n10,60,W\n192,62,W\n8,58,W\n191,61,W\n9,59,W\n"
  report = """
    5 faults: 1 family, 0 scattered

    F1: 5 faults, spread 2°, average strike 190°, dip 60° W
      line 2: strike 190°, dip 60° W
      line 3: strike 192°, dip 62° WNW
      line 4: strike 188°, dip 58° W
      line 5: strike 191°, dip 61° W
      line 6: strike 189°, dip 59° W

    """
  with_tool(() => {
    expect run_command("--format text", input: input) == CommandResult { stdout: report }
  })
}

test "numbers, compass points and empty cells can share a column" with scenarios {
  input =
    "Strike,Dip,Dip Dir\n10,60,280\n40,50,n\n190,70, ESE \n350,45,W\n20,30,N\n100,90,\n15,0,\n"
  report = """
    7 faults: 0 families, 7 scattered

    Scattered
      line 2: strike 190°, dip 60° W
      line 3: strike 220°, dip 50° NW
      line 4: strike 010°, dip 70° E
      line 5: strike 170°, dip 45° W
      line 6: strike 200°, dip 30° WNW
      line 7: strike 100°, vertical
      line 8: horizontal

    """
  with_tool(() => {
    expect run_command("--format text --min-size 8", input: input)
      == CommandResult { stdout: report }
  })
}

test "an azimuth is read in place of a quadrant" with scenarios {
  input = "strike,dip_quadrant,dip,dip-azimuth\n10,E,60,285\n"
  report = "1 fault: 0 families, 1 scattered\n\nScattered\n  line 2: strike 195°, dip 60° WNW\n"
  with_tool(() => {
    expect run_command("--format text", input: input) == CommandResult { stdout: report }
  })
}

test "a row whose side can't be told is refused, with its line and the reason" with scenarios {
  (input, message) = each(
    (
      "strike,dip,dip_direction\n10,60,E\n19,60,S\n",
      "the compass point is less than 20° from the strike, so it chooses no side",
    ),
    (
      "strike,dip,dip_side\n10,90,\n10,89,\n",
      "the dip direction can be empty only where the dip is 0 or 90",
    ),
    (
      "dipdir,dip\n280,60\nW,60\n",
      "a compass point or an empty dip direction needs a strike from 0 to 360",
    ),
    (
      "strike,dip,dip_dir\n10,60,W\n10,60,west\n",
      "the dip direction has to be a number from 0 to 360, or a compass point such as NW",
    ),
  )
  with_tool(() => {
    expect run_command("--format text", input: input) == refusal(1, "line 3: {message}")
  })
}

test "--out never replaces a survey, whatever heading its dip direction has" with scenarios {
  heading = each("dip_direction", "Dip Dir", "DIPDIR", "dip-azimuth", "dip_quadrant", "dip_side")
  before = each(
    "{heading},dip\n280,60\n",
    "strike;dip;{heading}\n10;60;W\n",
    "{heading},dip,notes,notes\n280,60,a,b\n",
  )
  with_tool(() => {
    write_file("out", before)
    expect run_command("in.csv -o out") == refusal(3, "--out would overwrite the measurements")
    expect read_file("out") == before
  })
}

test "two columns of notes are ignored, but two dip directions are refused" with scenarios {
  report = "1 fault: 0 families, 1 scattered\n\nScattered\n  line 2: strike 010°, dip 60° E\n"
  with_tool(() => {
    expect run_command("--format text", input: "strike,dip,notes,notes\n10,60,a,b\n")
      == CommandResult { stdout: report }
    expect run_command("--format text", input: "strike,dip,dip_dir,Dip Dir\n10,60,W,E\n")
      == refusal(1, "line 1: two columns have the same name")
  })
}

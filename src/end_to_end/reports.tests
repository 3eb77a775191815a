// Runs the command, and checks the families that it finds and how it words them.
import server/scenarios { CommandResult, run_command }
import /src/main { check_report, with_tool }

const rift: [u8] = embed "../../examples/rift.csv"

test "the rift's report has the lines that the README shows" with scenarios {
  start = """
    156 faults: 4 families, 11 scattered

    F1: 64 faults, spread 10°, average strike 015°, dip 85° ESE
      R002: strike 025°, dip 86° ESE
      R005: strike 006°, dip 80° E

    """
  with_tool(() => {
    report = run_command("--format text", input: rift).stdout
    expect report.starts_with(start)
    expect report.contains("\nScattered\n  R003: strike 114°, dip 22° SSW\n")
    expect report.contains("\nAngles between average planes\n  F1 and F2: 46°\n")
  })
}

test "a family has five faults unless that's changed" with scenarios {
  with_tool(() => {
    expect run_command("in.csv --format text").stdout
      .starts_with("8 faults: 0 families, 8 scattered\n")
  })
}

test "a diffuse family is reported without a plane" with scenarios {
  ring = "strike,dip\n" + List.filled_by(90, step => "{step * 2},90").join("\n")
  with_tool(() => {
    report = run_command("--format text", input: ring).stdout
    expect report.contains("F1: 90 faults, spread 52°, too diffuse for an average plane\n")
  })
}

test "the radius that's asked for finds the families, and is the one in the key" with scenarios {
  close = "name,dip_direction,dip\n"
    + "a,90,20\n".repeat(5)
    + "b,90,34\n".repeat(4)
    + "c,90,80\n".repeat(3)
  with_tool(() => {
    report = run_command("--format text --min-size 3", input: close).stdout
    expect report.starts_with("12 faults: 2 families, 0 scattered\n")
    expect run_command("--format text --min-size 3 --radius 7.5", input: close).stdout
      .ends_with("planes\n  F1 and F2: 14°\n  F1 and F3: 60°\n  F2 and F3: 46°\n")

    expect run_command("", input: close).stdout.contains("counted within 20°<")
    svg = run_command("--radius 7.5 --min-size 4", input: close).stdout
    expect svg.contains("counted within 7.5°<")
      and svg.contains(">12 faults: 2 families, 3 scattered.")
  })
}

test "a small radius parts two families that are 14 degrees apart" with scenarios {
  input = "strike,dip\n" + "10,50\n".repeat(6) + "10,64\n".repeat(5)
  report = """
    11 faults: 2 families, 0 scattered

    F1: 6 faults, spread 0°, average strike 010°, dip 50° E
      line 2: strike 010°, dip 50° E
      line 3: strike 010°, dip 50° E
      line 4: strike 010°, dip 50° E
      line 5: strike 010°, dip 50° E
      line 6: strike 010°, dip 50° E
      line 7: strike 010°, dip 50° E

    F2: 5 faults, spread 0°, average strike 010°, dip 64° E
      line 8: strike 010°, dip 64° E
      line 9: strike 010°, dip 64° E
      line 10: strike 010°, dip 64° E
      line 11: strike 010°, dip 64° E
      line 12: strike 010°, dip 64° E

    Angles between average planes
      F1 and F2: 14°

    """
  check_report("--radius 7.5", input, report)
}

test "identical faults with half a degree of dip agree with their average" with scenarios {
  report = """
    5 faults: 1 family, 0 scattered

    F1: 5 faults, spread 0°, average strike 010°, dip 61° E
      line 2: strike 010°, dip 61° E
      line 3: strike 010°, dip 61° E
      line 4: strike 010°, dip 61° E
      line 5: strike 010°, dip 61° E
      line 6: strike 010°, dip 61° E

    """
  check_report("", "strike,dip\n" + "10,60.5\n".repeat(5), report)
}

test "half a degree goes upward in a strike and in an angle, on the plot too" with scenarios {
  input = "strike,dip\n" + "20.5,30\n".repeat(6) + "20.5,80.5\n".repeat(5)
  report = """
    11 faults: 2 families, 0 scattered

    F1: 6 faults, spread 0°, average strike 021°, dip 30° ESE
      line 2: strike 021°, dip 30° ESE
      line 3: strike 021°, dip 30° ESE
      line 4: strike 021°, dip 30° ESE
      line 5: strike 021°, dip 30° ESE
      line 6: strike 021°, dip 30° ESE
      line 7: strike 021°, dip 30° ESE

    F2: 5 faults, spread 0°, average strike 021°, dip 81° ESE
      line 8: strike 021°, dip 81° ESE
      line 9: strike 021°, dip 81° ESE
      line 10: strike 021°, dip 81° ESE
      line 11: strike 021°, dip 81° ESE
      line 12: strike 021°, dip 81° ESE

    Angles between average planes
      F1 and F2: 51°

    """
  with_tool(() => {
    expect run_command("--format text", input: input) == CommandResult { stdout: report }
    svg = run_command("", input: input).stdout
    for words in ["strike 021°, dip 30° ESE", "strike 021°, dip 81° ESE", "F1–F2 51°", "51°"] {
      expect svg.contains(">{words}</text>")
    }
  })
}

test "a half goes upward into the next compass point, north, and vertical" with scenarios {
  report = """
    5 faults: 0 families, 5 scattered

    Scattered
      line 2: strike 011°, dip 60° ESE
      line 3: strike 011°, dip 60° E
      line 4: strike 000°, dip 1° E
      line 5: strike 020°, vertical
      line 6: horizontal

    """
  check_report("", "strike,dip\n11.25,60\n11.24,60\n359.5,0.5\n200,89.5\n200,0.49\n", report)
}

test "a name can't add lines to the report" with scenarios {
  report = "1 fault: 0 families, 1 scattered\n\nScattered\n  a\u{fffd}b: horizontal\n"
  check_report("", "strike,dip,name\n0,0,\"a\nb\"", report)
}

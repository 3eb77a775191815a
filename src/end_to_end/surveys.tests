// Runs the command on surveys that are written in many ways, and on some that it has to refuse.
import server/scenarios { CommandResult, read_file, run_command, write_file }
import /src/main { check_refusal, check_report, refusal, with_tool }

test "a spreadsheet's export is reported, with a repeated name and a missing one" with scenarios {
  export = "Name;Strike;Dip\r\nD1;010°;86°\r\nD2;190°;86°\r\nD2;10;88\r\n\r\n;190;88\r\n"
    + "D5;190;90\r\nsill;100;30\r\n"
  report = """
    6 faults: 1 family, 1 scattered

    F1: 5 faults, spread 3°, average strike 010°, vertical
      D1: strike 010°, dip 86° E
      D2: strike 190°, dip 86° W
      D2: strike 010°, dip 88° E
      line 6: strike 190°, dip 88° W
      D5: strike 010°, vertical

    Scattered
      sill: strike 100°, dip 30° S

    """
  with_tool(() => {
    write_file("dikes.csv", export)
    expect run_command("dikes.csv --format text") == CommandResult { stdout: report }
  })
}

test "a bad survey is refused, and nothing is saved" with scenarios {
  with_tool(() => {
    expect run_command("-o out", input: "strike,dip\n1,2\n3,95\n")
      == refusal(1, "line 3: the dip has to be a number from 0 to 90")
    expect run_command("-o out", input: "strike,dip\n1\n")
      == refusal(1, "line 2: a row has a different number of cells than the header")
    expect run_command("-o out", input: [0xff]) == refusal(1, "line 1: the table isn't UTF-8 text")
    expect read_file("out") is none
  })
}

test "two columns of notes are ignored" with scenarios {
  report = "1 fault: 0 families, 1 scattered\n\nScattered\n  line 2: strike 010°, dip 60° E\n"
  check_report("", "strike,dip,notes,notes\n10,60,a,b\n", report)
}

test "two columns with one name for the dip direction are refused" with scenarios {
  input = "strike,dip,dip_dir,Dip Dir\n10,60,W,E\n"
  check_refusal("", input, 1, "line 1: two columns have the same name")
}

test "a fault dips to the side that's written, from either end of its strike" with scenarios {
  input = "strike,dip,dip_dir\n10,60,W\n192,62,W\n8,58,W\n191,61,W\n9,59,W\n"
  report = """
    5 faults: 1 family, 0 scattered

    F1: 5 faults, spread 2°, average strike 190°, dip 60° W
      line 2: strike 190°, dip 60° W
      line 3: strike 192°, dip 62° WNW
      line 4: strike 188°, dip 58° W
      line 5: strike 191°, dip 61° W
      line 6: strike 189°, dip 59° W

    """
  check_report("", input, report)
}

test "numbers, compass points and empty cells can share a column" with scenarios {
  input =
    "Strike,Dip,Dip Dir\n10,60,280\n40,50,n\n190,70, ESE \n350,45,W\n20,30,N\n100,90,\n15,0,\n"
  report = """
    7 faults: 0 families, 7 scattered

    Scattered
      line 2: strike 190°, dip 60° W
      line 3: strike 220°, dip 50° NW
      line 4: strike 010°, dip 70° E
      line 5: strike 170°, dip 45° W
      line 6: strike 200°, dip 30° WNW
      line 7: strike 100°, vertical
      line 8: horizontal

    """
  check_report("--min-size 8", input, report)
}

test "an azimuth is read in place of a quadrant" with scenarios {
  input = "strike,dip_quadrant,dip,dip-azimuth\n10,E,60,285\n"
  report = "1 fault: 0 families, 1 scattered\n\nScattered\n  line 2: strike 195°, dip 60° WNW\n"
  check_report("", input, report)
}

test "a row whose side can't be told is refused, with its line and the reason" with scenarios {
  (input, message) = each(
    (
      "strike,dip,dip_direction\n10,60,E\n19,60,S\n",
      "the compass point is less than 20° from the strike, so it chooses no side",
    ),
    (
      "strike,dip,dip_side\n10,90,\n10,89,\n",
      "the dip direction can be empty only where the dip is 0 or 90",
    ),
    (
      "dipdir,dip\n280,60\nW,60\n",
      "a compass point or an empty dip direction needs a strike from 0 to 360",
    ),
    (
      "strike,dip,dip_dir\n10,60,W\n10,60,west\n",
      "the dip direction has to be a number from 0 to 360, or a compass point such as NW",
    ),
  )
  check_refusal("", input, 1, "line 3: {message}")
}

const row_in_quotes =
  "a quote here runs on over a line with enough cells for a row, as ditto marks do"

test "quotes that run over a row are refused, with the line where they start" with scenarios {
  (input, line) = each(
    (
      """
        name,strike,dip,site,rock,by
        R1,10,60,Wonji,basalt,AB
        R2,12,61,",","
        R3,100,30,",","
        R4,14,62,Gedemsa,tuff,AB

        """,
      3,
    ),
    (
      """
        site;rock;by;strike;dip
        Wonji;basalt;AB;10;60
        Koka;tuff;AB;11;59
        ";";";12;61
        ";";";100;30

        """,
      4,
    ),
    ("strike,dip,\"throw\n10,60,3\n12,61,4\"\n14,62,5\n", 1),
    ("strike,dip,site\n12,61,\"\n100,30W,\"\n", 2),
    ("strike,dip,note\n100,30,dry\n10,60,\"scarp\nwet, loose, red\"\n", 3),
  )
  check_refusal("", input, 1, "line {line}: {row_in_quotes}")
}

test "a broken note is named by its first line only if it hides a row" with scenarios {
  start = "strike,dip,note\n10,60,dry\n12,61,\"scarp\n"
  with_tool(() => {
    expect run_command("--format text", input: start + "14,62,wet\n3\" throw\n")
      == refusal(1, "line 3: {row_in_quotes}")
    expect run_command("--format text", input: start + "wet\n3\" throw\n")
      == refusal(1, "line 5: there's text after a cell's closing quote")
  })
}

test "a heading or a note may run on over lines that are too short for a row" with scenarios {
  input = "strike,dip,\"field\nnote\"\n10,60,\"scarp, fresh, 3 m\nwet, loose\"\n"
    + "100,30,\"\"\"\"\n190,45,\"4\"\" throw\"\n"
  report = """
    3 faults: 0 families, 3 scattered

    Scattered
      line 3: strike 010°, dip 60° E
      line 5: strike 100°, dip 30° S
      line 6: strike 190°, dip 45° W

    """
  check_report("", input, report)
}

// Runs the command with `--set`.
import server/scenarios { read_file, run_command }
import /src/main { check_refusal, check_report, refusal, with_tool }

test "two sets part a merged pair, and a fault that's halfway is scattered" with scenarios {
  input = "strike,dip,dip_dir\n10,78,E\n12,80,E\n188,76,E\n11,77,E\n9,79,E\n"
    + "10,78,W\n192,80,W\n8,76,W\n191,77,W\n189,79,W\n10,90,\n"
  report = """
    11 faults: 2 families, 1 scattered

    F1 (Wonji east): 5 faults, spread 2°, average strike 010°, dip 78° E
      line 2: strike 010°, dip 78° E
      line 3: strike 012°, dip 80° ESE
      line 4: strike 008°, dip 76° E
      line 5: strike 011°, dip 77° E
      line 6: strike 009°, dip 79° E

    F2 (Wonji west): 5 faults, spread 2°, average strike 190°, dip 78° W
      line 7: strike 190°, dip 78° W
      line 8: strike 192°, dip 80° WNW
      line 9: strike 188°, dip 76° W
      line 10: strike 191°, dip 77° W
      line 11: strike 189°, dip 79° W

    Scattered
      line 12: strike 010°, vertical

    Angles between average planes
      F1 and F2: 24°

    """
  check_report("--set 'Wonji west:010/75w' --set ' Wonji east :190/75E'", input, report)
}

const wonji: [u8] = embed "../../examples/wonji.csv"

test "the merged pair in the README is parted as it says" with scenarios {
  with_tool(() => {
    expect run_command("--format text", input: wonji).stdout
      .contains("F1: 30 faults, spread 13°, average strike 012°, dip 89° ESE\n")

    options = "--format text --set 'Wonji east:012/75E' --set 'Wonji west:012/75W'"
    report = run_command(options, input: wonji).stdout
    expect report.contains("F1 (Wonji east): 16 faults, spread 4°, average strike 012°, dip 77° E")
    expect report.contains("F2 (Wonji west): 14 faults, spread 4°, average strike 193°, dip 78° W")
  })
}

test "a vertical set holds faults on both rims, up to its edge" with scenarios {
  input = "strike,dip\n10,80\n190,80\n10,87\n190,87\n10,90\n10,79\n190,79\n"
  report = """
    7 faults: 1 family, 2 scattered

    F1 (dikes): 5 faults, spread 7°, average strike 010°, vertical
      line 2: strike 010°, dip 80° E
      line 3: strike 190°, dip 80° W
      line 4: strike 010°, dip 87° E
      line 5: strike 190°, dip 87° W
      line 6: strike 010°, vertical

    Scattered
      line 7: strike 010°, dip 79° E
      line 8: strike 190°, dip 79° W

    """
  check_report("--set dikes:190/90:10", input, report)
}

test "a fault that the nearest set's cone doesn't hold goes to a farther set" with scenarios {
  input = "strike,dip\n40,48\n40,50\n40,52\n40,54\n40,57\n40,66\n40,44\n"
  report = """
    7 faults: 2 families, 0 scattered

    F1 (wide): 4 faults, spread 8°, average strike 040°, dip 55° SE
      line 5: strike 040°, dip 54° SE
      line 6: strike 040°, dip 57° SE
      line 7: strike 040°, dip 66° SE
      line 8: strike 040°, dip 44° SE

    F2 (narrow): 3 faults, spread 2°, average strike 040°, dip 50° SE
      line 2: strike 040°, dip 48° SE
      line 3: strike 040°, dip 50° SE
      line 4: strike 040°, dip 52° SE

    Angles between average planes
      F1 and F2: 5°

    """
  check_report("--min-size 3 --set narrow:40/50:3 --set wide:40.0/62.5", input, report)
}

test "a found family stays only if it keeps more than half of its faults" with scenarios {
  input = "strike,dip\n10,56\n10,57\n10,58\n10,61\n10,62\n10,62\n10,63\n"
    + "120,40\n120,41\n120,41\n120,42\n120,45\n120,46\n120,47\n120,48\n"
  report = """
    15 faults: 3 families, 4 scattered

    F1 (cross): 4 faults, spread 1°, average strike 120°, dip 41° SSW
      line 9: strike 120°, dip 40° SSW
      line 10: strike 120°, dip 41° SSW
      line 11: strike 120°, dip 41° SSW
      line 12: strike 120°, dip 42° SSW

    F2: 4 faults, spread 1°, average strike 010°, dip 62° E
      line 5: strike 010°, dip 61° E
      line 6: strike 010°, dip 62° E
      line 7: strike 010°, dip 62° E
      line 8: strike 010°, dip 63° E

    F3 (low): 3 faults, spread 1°, average strike 010°, dip 57° E
      line 2: strike 010°, dip 56° E
      line 3: strike 010°, dip 57° E
      line 4: strike 010°, dip 58° E

    Scattered
      line 13: strike 120°, dip 45° SSW
      line 14: strike 120°, dip 46° SSW
      line 15: strike 120°, dip 47° SSW
      line 16: strike 120°, dip 48° SSW

    Angles between average planes
      F1 and F2: 81°
      F1 and F3: 77°
      F2 and F3: 5°

    """
  check_report("--min-size 3 --set low:10/57:2 --set cross:120/41:2", input, report)
}

test "sets that are too small are listed by name, and their faults are scattered" with scenarios {
  input = "strike,dip\n10,54\n10,60\n10,61\n10,62\n10,63\n10,64\n"
  report = """
    6 faults: 1 family, 1 scattered

    F1: 5 faults, spread 1°, average strike 010°, dip 62° E
      line 3: strike 010°, dip 60° E
      line 4: strike 010°, dip 61° E
      line 5: strike 010°, dip 62° E
      line 6: strike 010°, dip 63° E
      line 7: strike 010°, dip 64° E

    Scattered
      line 2: strike 010°, dip 54° E

    Sets too small for a family
      border: 0 faults
      lone: 1 fault

    """
  check_report("--set lone:10/53:2 --set border:220/70:15", input, report)
}

test "a named family can be too diffuse" with scenarios {
  input = "strike,dip\n0,15\n0,20\n0,50\n0,80\n0,85\n"
  report = """
    5 faults: 1 family, 0 scattered

    F1 (fan): 5 faults, spread 29°, too diffuse for an average plane
      line 2: strike 000°, dip 15° E
      line 3: strike 000°, dip 20° E
      line 4: strike 000°, dip 50° E
      line 5: strike 000°, dip 80° E
      line 6: strike 000°, dip 85° E

    """
  check_report("--set fan:0/50:45", input, report)
}

test "a set's name may start with a dash, and can't add lines to the report" with scenarios {
  report = """
    1 fault: 1 family, 0 scattered

    F1 (-a\u{fffd}b): 1 fault, spread 0°, average horizontal
      line 2: horizontal

    Sets too small for a family
      c\u{fffd}[2J: 0 faults

    """
  check_report("--min-size 1 --set '-a\nb:0/0' --set 'c\u{1b}[2J:0/90'", "strike,dip\n0,0", report)
}

test "a wrong --set is named, with the reason, and nothing is saved" with scenarios {
  (options, message) = each(
    (
      "--set east:010/60N",
      `"east:010/60N": the compass point is less than 20° from the strike, so it chooses no side`,
    ),
    ("--set a:010/60 --set a:190/60", `"a:190/60": another set has the same name`),
    ("--set '' --set a:010/60", `"": a set is written NAME:STRIKE/DIP[SIDE][:CONE]`),
  )
  output = each("--format text", "-o out")
  with_tool(() => {
    expect run_command("{output} {options}", input: "strike,dip\n10,60\n")
      == refusal(2, "--set {message}")
    expect read_file("out") is none
  })
}

test "a wrong --set is named before a mistake in the survey" with scenarios {
  message = `--set "a:10/91": the dip has to be a number from 0 to 90`
  check_refusal("--set a:10/91", "strike,dip\n361,60\n", 2, message)
}

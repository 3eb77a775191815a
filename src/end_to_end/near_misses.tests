// Runs the command with `--gather`.
import server/scenarios { run_command }
import /src/main { check_report, with_tool }

test "a near miss is gathered in one round, and is listed in its row's place" with scenarios {
  input = "strike,dip\n10,58\n10,59\n10,35\n10,60\n10,61\n10,62\n340,51\n"
  report = """
    7 faults: 1 family, 1 scattered

    F1: 6 faults, spread 9°, average strike 010°, dip 56° E
      line 2: strike 010°, dip 58° E
      line 3: strike 010°, dip 59° E
      line 4: strike 010°, dip 35° E (gathered)
      line 5: strike 010°, dip 60° E
      line 6: strike 010°, dip 61° E
      line 7: strike 010°, dip 62° E

    Scattered
      line 8: strike 340°, dip 51° ENE

    """
  check_report("--gather 25", input, report)
}

test "a fault that's just out of reach isn't gathered" with scenarios {
  input = "strike,dip\n10,58\n10,59\n10,35\n10,60\n10,61\n10,62\n340,51\n"
  report = """
    7 faults: 1 family, 2 scattered

    F1: 5 faults, spread 1°, average strike 010°, dip 60° E
      line 2: strike 010°, dip 58° E
      line 3: strike 010°, dip 59° E
      line 5: strike 010°, dip 60° E
      line 6: strike 010°, dip 61° E
      line 7: strike 010°, dip 62° E

    Scattered
      line 4: strike 010°, dip 35° E
      line 8: strike 340°, dip 51° ENE

    """
  check_report("--gather 24", input, report)
}

test "a fault is gathered from the opposite rim" with scenarios {
  input = "strike,dip\n10,78\n10,79\n10,80\n10,81\n10,82\n190,76\n100,20\n"
  report = """
    7 faults: 1 family, 1 scattered

    F1: 6 faults, spread 9°, average strike 010°, dip 84° E
      line 2: strike 010°, dip 78° E
      line 3: strike 010°, dip 79° E
      line 4: strike 010°, dip 80° E
      line 5: strike 010°, dip 81° E
      line 6: strike 010°, dip 82° E
      line 7: strike 190°, dip 76° W (gathered)

    Scattered
      line 8: strike 100°, dip 20° S

    """
  check_report("--gather 25", input, report)
}

test "a fault is gathered by the nearer family, and by neither if they tie" with scenarios {
  input = "strike,dip\n10,28\n10,29\n10,30\n10,30\n10,30\n10,31\n10,32\n190,28\n190,29\n"
    + "190,30\n190,31\n190,32\n100,15\n260,15\n"
  report = """
    14 faults: 2 families, 1 scattered

    F1: 7 faults, spread 1°, average strike 010°, dip 30° E
      line 2: strike 010°, dip 28° E
      line 3: strike 010°, dip 29° E
      line 4: strike 010°, dip 30° E
      line 5: strike 010°, dip 30° E
      line 6: strike 010°, dip 30° E
      line 7: strike 010°, dip 31° E
      line 8: strike 010°, dip 32° E

    F2: 6 faults, spread 11°, average strike 195°, dip 26° WNW
      line 9: strike 190°, dip 28° W
      line 10: strike 190°, dip 29° W
      line 11: strike 190°, dip 30° W
      line 12: strike 190°, dip 31° W
      line 13: strike 190°, dip 32° W
      line 15: strike 260°, dip 15° N (gathered)

    Scattered
      line 14: strike 100°, dip 15° S

    Angles between average planes
      F1 and F2: 56°

    """
  check_report("--gather 40", input, report)
}

const rift: [u8] = embed "../../examples/rift.csv"

test "the rift's four near misses are gathered, in the report and on the plot" with scenarios {
  with_tool(() => {
    report = run_command("--format text --gather 25", input: rift).stdout
    svg = run_command("--gather 25", input: rift).stdout
    expect report.starts_with("156 faults: 4 families, 7 scattered\n")
    expect report.lines().filter(it => it.ends_with(" (gathered)")).map(it => Text(it[2..6]))
      == ["R054", "R065", "R143", "R060"]

    for at, count in [66, 38, 28, 17] {
      expect report.contains("\nF{at + 1}: {count} faults, ")
      expect svg.contains(">{count} faults, ") and svg.count("(F{at + 1})</title>") == count
    }
  })
}

test "families are numbered by their counts after gathering" with scenarios {
  input = "strike,dip\n10,58\n10,59\n10,60\n10,60\n10,61\n10,62\n190,58\n190,59\n190,60\n"
    + "190,61\n190,62\n190,35\n190,87\n"
  report = """
    13 faults: 2 families, 0 scattered

    F1: 7 faults, spread 14°, average strike 190°, dip 60° W
      line 8: strike 190°, dip 58° W
      line 9: strike 190°, dip 59° W
      line 10: strike 190°, dip 60° W
      line 11: strike 190°, dip 61° W
      line 12: strike 190°, dip 62° W
      line 13: strike 190°, dip 35° W (gathered)
      line 14: strike 190°, dip 87° W (gathered)

    F2: 6 faults, spread 1°, average strike 010°, dip 60° E
      line 2: strike 010°, dip 58° E
      line 3: strike 010°, dip 59° E
      line 4: strike 010°, dip 60° E
      line 5: strike 010°, dip 60° E
      line 6: strike 010°, dip 61° E
      line 7: strike 010°, dip 62° E

    Angles between average planes
      F1 and F2: 60°

    """
  check_report("--gather 30", input, report)
}

test "families that gathering makes equal keep the search's order" with scenarios {
  input = "strike,dip\n190,58\n190,59\n190,60\n190,61\n190,62\n190,36\n10,58\n10,59\n10,60\n"
    + "10,60\n10,61\n10,62\n"
  report = """
    12 faults: 2 families, 0 scattered

    F1: 6 faults, spread 1°, average strike 010°, dip 60° E
      line 8: strike 010°, dip 58° E
      line 9: strike 010°, dip 59° E
      line 10: strike 010°, dip 60° E
      line 11: strike 010°, dip 60° E
      line 12: strike 010°, dip 61° E
      line 13: strike 010°, dip 62° E

    F2: 6 faults, spread 9°, average strike 190°, dip 56° W
      line 2: strike 190°, dip 58° W
      line 3: strike 190°, dip 59° W
      line 4: strike 190°, dip 60° W
      line 5: strike 190°, dip 61° W
      line 6: strike 190°, dip 62° W
      line 7: strike 190°, dip 36° W (gathered)

    Angles between average planes
      F1 and F2: 64°

    """
  check_report("--gather 25", input, report)
}

test "gathering makes no family" with scenarios {
  input = "strike,dip\n10,58\n10,59\n10,60\n10,61\n10,30\n"
  report = """
    5 faults: 0 families, 5 scattered

    Scattered
      line 2: strike 010°, dip 58° E
      line 3: strike 010°, dip 59° E
      line 4: strike 010°, dip 60° E
      line 5: strike 010°, dip 61° E
      line 6: strike 010°, dip 30° E

    """
  check_report("--gather 45", input, report)
}

test "a family that gathering makes too diffuse loses its plane, but no fault" with scenarios {
  input = "strike,dip\n0,0\n0,0\n0,0\n0,0\n0,44\n120,44\n240,44\n60,90\n60,90\n60,90\n60,90\n"
  report = """
    11 faults: 2 families, 0 scattered

    F1: 7 faults, spread 29°, too diffuse for an average plane
      line 2: horizontal
      line 3: horizontal
      line 4: horizontal
      line 5: horizontal
      line 6: strike 000°, dip 44° E (gathered)
      line 7: strike 120°, dip 44° SSW (gathered)
      line 8: strike 240°, dip 44° NNW (gathered)

    F2: 4 faults, spread 0°, average strike 060°, vertical
      line 9: strike 060°, vertical
      line 10: strike 060°, vertical
      line 11: strike 060°, vertical
      line 12: strike 060°, vertical

    """
  check_report("--min-size 4 --gather 45", input, report)
}

test "a set gathers a tie and a small set's fault, but none outside its cone" with scenarios {
  input = "name,strike,dip\na,10,59\nb,10,60\nc,10,61\ntied,10,56\nin low,10,51\noutside,10,71\n"
  report = """
    6 faults: 1 family, 1 scattered

    F1 (east): 5 faults, spread 4°, average strike 010°, dip 57° E
      a: strike 010°, dip 59° E
      b: strike 010°, dip 60° E
      c: strike 010°, dip 61° E
      tied: strike 010°, dip 56° E (gathered)
      in low: strike 010°, dip 51° E (gathered)

    Scattered
      outside: strike 010°, dip 71° E

    Sets too small for a family
      low: 1 fault

    """
  check_report("--min-size 3 --set east:10/60:10 --set low:10/52:5 --gather 25", input, report)
}

test "a fault that a cone bars from a near family is gathered by a farther one" with scenarios {
  input =
    "strike,dip\n10,18\n10,19\n10,20\n10,21\n10,22\n10,78\n10,79\n10,80\n10,81\n10,82\n" + "10,59\n"
  report = """
    11 faults: 2 families, 0 scattered

    F1: 6 faults, spread 15°, average strike 010°, dip 25° E
      line 2: strike 010°, dip 18° E
      line 3: strike 010°, dip 19° E
      line 4: strike 010°, dip 20° E
      line 5: strike 010°, dip 21° E
      line 6: strike 010°, dip 22° E
      line 12: strike 010°, dip 59° E (gathered)

    F2 (steep): 5 faults, spread 1°, average strike 010°, dip 80° E
      line 7: strike 010°, dip 78° E
      line 8: strike 010°, dip 79° E
      line 9: strike 010°, dip 80° E
      line 10: strike 010°, dip 81° E
      line 11: strike 010°, dip 82° E

    Angles between average planes
      F1 and F2: 55°

    """
  check_report("--set steep:10/80 --gather 45", input, report)
}

test "a wrong --gather is named, and nothing is printed" with scenarios {
  value = each("46", "0", "-5", "2.5", "25.0", "1e1", "0x10", "25°", "nan", "wide", "''", "")
  with_tool(() => {
    refused = run_command("--format text --gather {value}", input: "strike,dip\n10,60\n")
    expect refused.exit_code == 2 and refused.stdout == ""
    expect refused.stderr.lines()[0].contains("--gather")
  })
}

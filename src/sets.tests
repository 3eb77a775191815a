import ./faults
import ./samples { set }
import ./sphere { compass_points }

test "a set has a name and a plane, and may have a side and a cone" {
  (option, expected) = each(
    ("Wonji east:012/75E", set("Wonji east", 102, 75, 20)),
    ("border:220/70:15", set("border", 310, 70, 15)),
    ("  a / b  :10/60wNw:1", set("a / b", 280, 60, 1)),
    ("ወንጂ: 360.0° / 90° : 45°", set("ወንጂ", 90, 90, 45)),
    ("7:190/60 E", set("7", 100, 60, 20)),
    ("flat:0/0", set("flat", 0, 0, 20)),
  )
  expect parse([option]) == [expected]
}

test "a set's strike and dip keep their decimals" {
  expect parse(["a:12.25/62.5"])[0].pole == Plane { dip_direction: 102.25, dip: 62.5 }.pole()
}

fn check_refused(problem: Problem, options: [Str]) {
  for option in options {
    expect parse(["good:10/60", option]) fails BadSet(bad) and bad == BadSet { option, problem }
  }
}

test "a set that's written wrongly is refused, with the option and the reason" {
  check_refused(:bad_form, ["", "a", "10/60", "10/60:15", "a:", "a:10", "a:b:10/60", "a:10/60:5:5"])
  check_refused(:empty_name, [":10/60", "  :10/60"])
  check_refused(:repeated_name, ["good:10/60", " good :190/20:5"])
  check_refused(:bad_strike, ["a:/60", "a:-1/60", "a:360.1/60", "a:nan/60", "a:1e1/60", "a:1,5/60"])
  check_refused(:bad_dip, ["a:10/", "a:10/E", "a:10/-1", "a:10/90.1", "a:10/inf", "a:10/60/E"])
  check_refused(:bad_side, ["a:10/60east", "a:10/60X", "a:10/60N E", "a:10/75E-15", "a:10/6E1"])
  check_refused(:side_along_strike, ["a:10/60N", "a:19.9/60S", "a:10/90N", "a:10/0N"])
  check_refused(:bad_cone, ["a:10/60:", "a:10/60:0", "a:10/60:46", "a:10/60:7.5", "a:10/60:E"])
}

test "names that differ only in case are different" {
  expect parse(["a:10/60", "A:10/60"]).map(it => it.name) == ["a", "A"]
}

test "a side is read or refused just as in a survey" {
  for side in compass_points {
    for half_degrees in 0..=720 {
      strike = F64(half_degrees) / 2.0
      option = "a:{strike}/60{side}"
      survey = faults.parse("strike,dip,dip_dir\n{strike},60,{side}") catch _ {
        expect parse([option]) fails BadSet { problem: :side_along_strike, .. }
        continue
      }

      expect parse([option])[0].pole == survey[0].plane.standard_pole()
    }
  }
}

test "a vertical set is the same from either side" {
  for tenths in 0..=1800 {
    expect parse(["a:{F64(tenths) / 10.0}/90"]) == parse(["a:{F64(tenths + 1800) / 10.0}/90"])
  }

  expect parse(["a:10.3/90E"]) == parse(["a:10.3/90W"])
}

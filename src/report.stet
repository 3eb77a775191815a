// The analysis as plain text, with a line for every fault.
import printf
import ./analysis { Analysis }
import ./wording { degrees, family_name, orientation, summary }

pub fn write(analysis: Analysis) -> Text {
  grouping = analysis.grouping
  var report = "{summary(analysis.faults.size, grouping)}\n"

  for position, family in grouping.families {
    plane = match family.average.pole {
      some(pole) => "average {orientation(pole.plane())}"
      none => "too diffuse for an average plane"
    }

    heading = match family.origin {
      :named(name) => "{family_name(position)} ({printf.replace_control_chars(name)})"
      :found(_, _) => family_name(position)
    }

    size = family.members.size.with_noun("fault")
    report.add("\n{heading}: {size}, spread {degrees(family.average.spread)}, {plane}\n")
    for member in family.members { report.add(fault_line(analysis, member)) }
  }

  if not grouping.scattered.is_empty() { report.add("\nScattered\n") }
  for stray in grouping.scattered { report.add(fault_line(analysis, stray)) }

  if not analysis.angles.is_empty() { report.add("\nAngles between average planes\n") }
  for angle in analysis.angles {
    report.add(
      "  {family_name(angle.first)} and {family_name(angle.second)}: {degrees(angle.degrees)}\n"
    )
  }

  if not analysis.small_sets.is_empty() { report.add("\nSets too small for a family\n") }
  for set in analysis.small_sets {
    report.add("  {printf.replace_control_chars(set.name)}: {set.size.with_noun("fault")}\n")
  }

  report
}

fn fault_line(analysis: Analysis, row: Int) -> Text {
  fault = analysis.faults[row]
  mark = if analysis.gathered.has(row) { " (gathered)" } else { "" }
  "  {printf.replace_control_chars(fault.name)}: {orientation(fault.plane)}{mark}\n"
}

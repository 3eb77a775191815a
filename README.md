# stereonet

This command is for geophysicists who measure faults in the field. It finds the families of nearly
parallel faults in a survey, and gives each family's average plane and the angles between those
planes. It draws them as an SVG plot, or lists them in a report.

## An example

Run these commands in this folder. They build the program, and then plot and report a made-up survey
of a rift.

    stet build
    tmp/main examples/rift.csv --title "Main Ethiopian Rift" --out tmp/rift.svg
    tmp/main examples/rift.csv --format text

The report lists every fault, either under its family or as *scattered*, which means in no family.

    156 faults: 4 families, 11 scattered

    F1: 64 faults, spread 10°, average strike 015°, dip 85° ESE
      R002: strike 025°, dip 86° ESE
      R005: strike 006°, dip 80° E
      ...

    Scattered
      R003: strike 114°, dip 22° SSW
      ...

    Angles between average planes
      F1 and F2: 46°
      ...

A fault is measured as a plane:

- Its **strike** is the compass direction of a level line on it, from 0° to 360°.
- Its **dip** is how steeply it slopes, from 0° for horizontal to 90° for vertical. Its **dip
  direction** is the way that it slopes down, which is at right angles to the strike.
- Its **pole** is the line that's perpendicular to it. Parallel faults have the same pole.

Open tmp/rift.svg in a browser to see the plot. The circle is a *stereonet*, or *net*: an equal-area
map of the lower half of a sphere, seen from above. Each fault is a dot, where its pole through the
sphere's center meets that surface. So flat faults are near the middle, steep ones are near the rim,
and a family is a cluster. A steep family such as F1 can have dots on opposite rims. Point at a dot
to see its fault's name.

The shading shows how densely the poles cluster. Each family's average plane is a colored curve, and
that plane's pole is a diamond. A dashed arc between two diamonds has the angle between their
planes.

## Running it on your own survey

    tmp/main [FILE] [OPTIONS]

A survey is a CSV table, from a file or standard input. It has a `dip`, a `strike` or a dip
direction or both, and optionally a `name`.

    name,strike,dip,dip_dir
    R001,012,85,E
    R002,015,88,W

| Option | What it does |
|-|-|
| `-o`, `--out FILE` | Saves to a file instead of printing |
| `--format text` | Writes a report in place of the plot, with every fault under its family or as scattered |
| `--title TEXT` | Sets the plot's heading |
| `--radius DEGREES` | Sets the radius of the circle in which poles are counted, from 5 to 45 (20 by default) |
| `--min-size N` | Sets the fewest faults that make a family (5 by default) |
| `--set NAME:STRIKE/DIP[SIDE][:CONE]` | Names a set of your own, and may be repeated |
| `--gather DEGREES` | Lets scattered faults join a family that's this near, a whole number from 1 to 45 |

The command exits with 1 for a mistake in the survey, 2 for a wrong option or a file that can't be
read, and 3 if the output can't be written or would replace a survey.

### Which way a fault dips

The dip direction's column may be named `dip_direction`, `dip_dir`, `dipdir`, `dip_azimuth`,
`dip_quadrant` or `dip_side`. If there are several, only the earliest in that list is read.
**Any other column is ignored, and with no dip direction's column the right-hand rule holds:** a
fault dips to your right as you face along its strike. So if your dip directions are under another
heading, rename it.

| A dip direction's cell | What it means |
|-|-|
| A number from 0 to 360 | The dip direction, whatever the strike says |
| One of the sixteen compass points (N, NNE, NE and so on), in either case | The side: the strike plus or minus 90°, whichever is nearer. The point has to be at least 20° from both ends of the strike |
| Empty | The right-hand rule, and only where the dip is exactly 0 or 90 |

These can be mixed in one column. A point or an empty cell needs a strike in its row. Any other row
stops the run, with its line and what's wrong.

### Quotes

A quoted cell may have several lines, but ditto marks (`"`) and stray quotes join lines in the same
way. So when a row or the header runs over several lines, each line after its first is split at the
separator, with quotes as ordinary characters. **If any has at least as many cells as the header,
the survey is refused,** with the line where that row or header starts.

### Naming your own sets

The made-up faults in examples/wonji.csv dip about 78° east and west. The search for families merges
them, and gives a plane that neither set has:

    tmp/main examples/wonji.csv --format text

    F1: 30 faults, spread 13°, average strike 012°, dip 89° ESE

Name the two sets to part them:

    tmp/main examples/wonji.csv --format text --set "Wonji east:012/75E" --set "Wonji west:012/75W"

    F1 (Wonji east): 16 faults, spread 4°, average strike 012°, dip 77° ESE
    F2 (Wonji west): 14 faults, spread 4°, average strike 193°, dip 78° WNW

Each set needs its own name, with no colon in it. The side is a compass point, as in a survey, and
without one the right-hand rule holds. A set's *cone* holds the faults within 20° of its plane, or
any whole number from 1 to 45, as in `--set border:220/70:15`.

- A fault goes to the nearest set whose cone holds it. If several tie, it's scattered.
- A set with at least `--min-size` faults is a family, whose average plane comes from those faults.
  A smaller one is listed as too small, and its faults are scattered.
- The search still runs on the whole survey. A family that it finds loses the faults that any cone
  holds, and stays only if it keeps more than half of its faults, and at least `--min-size`.

The plot outlines each cone with dashes and dots, in its family's color, or in gray if the set is
too small.

### Gathering the near misses

Four of the rift's eleven scattered faults are within 25° of a family's average plane. Gather them,
and its families have 66, 38, 28 and 17 faults:

    tmp/main examples/rift.csv --format text --gather 25

    F1: 66 faults, spread 11°, average strike 015°, dip 85° ESE
      ...
      R054: strike 011°, dip 61° E (gathered)

- A scattered fault joins the nearest family that it can, and stays scattered if several tie.
  There's one round, against the exact average planes as they were before any fault joined.
- Counts, planes, spreads, angles and the families' numbers then include the gathered faults. The
  plot draws them like any other member, and its shading doesn't change.
- A diffuse family has no plane, so it gathers nothing. One that gathering spreads past 25° loses
  its plane.
- **Gathering never crosses the edge of a `--set` cone.** A named family gathers only inside its own
  cone, and a found one only outside every cone. To give a set its near misses, widen its cone.

## Limits

### In reading and saving

- **A heading such as `DipDirection` or `Dip Dir.` is ignored, so a fault can dip the wrong way,**
  with no warning. Rename it to `dip_direction`.
- A number under `dip_quadrant` or `dip_side` is read as degrees. If your quadrants are numbered 1
  to 4, change them to compass points.
- The rule on quotes can refuse a real note, such as one with `wet, loose, red` on its second line
  in a table of three columns. The cells after a note count toward its last line, so a first column
  can never have several lines. Put such notes last, or on one line.
- If stray quotes swallow a row that's short of cells, that fault is lost with no warning.
- `--out` knows a survey by its header. So it does replace one that's in UTF-16, has CR line ends,
  or has a title above its header.

### In finding families

- Two clusters can merge if they're less than about two radii apart and have few faults, and a large
  one can hide a small one on its flank. A smaller `--radius` separates them, and so does `--set`.
- Chance alone can make a small family, and often does with a small radius. Random directions get a
  false family about 1 time in 20 at 20°, 1 in 5 at 10°, and 1 in 2 at 5° with 300 faults or more.
- **A ring of random strikes, with dips of 60° to 80°, gets a family with an average plane about
  half the time,** though no strike is preferred. So distrust an average from the faults around a
  caldera.
- A ring of 300 faults can hide a cluster of 15 that's 45° away. Try `--radius 10`, or name the
  cluster with `--set`.
- A fault that a cone bars from a near family can be gathered by a farther one, and then it shifts
  that family's average.

### On the plot

- The diamond on an average pole can hide a tight family's dots, or a cone of 1° or 2°.
- On a crowded net, a label can cover dots. If it has no room within 88 pixels, it can also cover
  another label. The report has every angle.
- The legend lists scattered faults on eight lines at most, and counts the rest.
- A title or a name that's too long for the page is cut off at its edge. A line of names can be cut
  off too if it has very wide characters, such as emoji or some Amharic letters.
- A plot of a million faults takes 10 to 50 s on four cores, or 30 to 70 s with 200 families.

## How it works

- **Density** counts the poles in a circle on the sphere, with the nearest counting most. It's
  shaded in multiples of an even spread.
- **A found family** is the patch around a prominent peak of the density.
- **The average plane** is the one whose pole best fits the family's poles, which is the main
  eigenvector of their orientation tensor.
- **The spread** is the root mean square of the poles' angles to that best fit. A family with a
  spread of over 25° is *diffuse*, and has no average plane. The made-up ring of faults in
  examples/caldera.csv is one.
- **The angle** between two planes is the acute one.
- **A label** that would cover a dot or another label moves to clear space. Its reach is 88 pixels
  from where it was, or from the average pole that it names, and room is looked for every 4 pixels.
  With no clear space in reach, a label on a dot stays, and one on another label may cover dots
  instead. If that fails too, it stays.
- **The legend** puts names on one line only if it has at most 30 characters, with their commas and
  spaces. That allows 12 pixels for each, which is more than a capital W takes.

## What's proved, and what's only tested

The proofs hold for every run that finishes, with any options. They cover how faults are counted and
grouped. **The geometry that they rely on is only tested:** the formulas for a pole, an angle, an
average plane, a spread and the density. So are reading the options, and writing the report and the
plot.

These things are proved about the input:
- A table that's accepted gives one fault for each CSV row under its header. But quotes can join
  several lines into one row. Refusing such quotes, choosing the separator, finding the columns,
  reading each cell and naming a bad row are only tested.
- A compass point is accepted exactly when it's at least 20° from both ends of the strike. The dip
  direction is then square to the strike, on that point's side. This is proved to a billionth of a
  degree. Turning the letters into a bearing, the case of exactly 20° and rounding the direction to
  ten places are only tested.
- If the `--set` options are accepted, each gives one set, and no two sets have the same name.

These are proved about the families:
- Every fault that was read is in exactly one family, or is once among the scattered.
- A named family has only faults that its cone holds, and a found family has none that any cone
  holds.
- Before gathering, a fault goes to the nearest set whose cone holds it, or to none if several tie.
  A set is a family exactly when it gets at least `--min-size` faults.
- Before gathering, a found family is the faults around one peak of the density, less any that a
  cone holds. It's a family exactly when more than half are left, and at least `--min-size`. Finding
  the peaks, and the faults around each, is only tested.
- Families are numbered from the largest down. The order at equal sizes is only tested.
- A family's average plane and spread come from its own faults, and the density from all the faults.
  A family has a plane exactly when its spread is at most 25°.
- Each pair of families with average planes has one angle, which comes from those two planes. A
  diffuse family has none.
- The order of the faults and of the sets changes neither the density nor any family's number, name,
  members, average plane or spread, even in the last digit.
- Every pole points into the lower hemisphere, and the grid on which peaks are found counts opposite
  directions as one point. That faults on opposite rims then share a family is only tested.

These are proved about `--gather`:
- Compared with a run without it, it makes no family, removes none and takes no fault out of one.
- A fault that it adds is within DEGREES of the average plane that its family had before.
- A scattered fault joins the nearest family that's within DEGREES and that the cones allow. It
  stays scattered if there's none, or if several tie. The mark `(gathered)` is only tested.

These are only tested:
- Every line with as many cells as the header starts a fault or stops the run. This is tried on
  generated tables with stray quotes in the header and the rows.
- A row dips to the side that's written or is refused, as an exact model says, under each heading.
  Both ends of a strike give the same plane, for every point and every tenth of a degree.
- Faults of one plane show it as their average, and an exact half is rounded upward. This is
  compared with an exact model at every tie.
- Columns that aren't read change nothing, even if their names are repeated.
- The right families are found. Tests plant them in noise, turn the survey on its side, and try both
  sides of each limit in NOTES.md. A fault on one peak's slope is never another's.
- Opposite directions are one pole. On generated surveys and options, steep faults on opposite rims
  make one vertical family, and reading vertical faults from the other side changes no family. A
  vertical set is the same from either side too.
- The sets that are listed as too small, and their counts, agree with a plain model of the rules.
- Gathering changes nothing else, such as the order at equal sizes or a small set's count. This is
  compared with a plain model of its rules, with sets and without.
- The projection, density, contours and angles agree with geometry that's worked out separately.
- The plot and the report show what the analysis found. Tests read the SVG back, and check the
  shading against its key, each arc against its two poles, and the dots, planes, cones, grid,
  compass and legend. A script compares the plot with the report on 100,000 faults.
- The label of an angle or a plane is on its own line, unless it had something to move off. A label
  that would hide a pole moves to clear space, if there's some nearby, and no label covers another
  while it has room. This is tried on generated plots, and with up to 200 families.
- Names that share a line of the legend fit on the page, by the widths of Helvetica and Arial.
- `--out` never replaces a file that starts with a survey's header, under any of the headings.

Each run checks that the survey is UTF-8, and that every option and every number that's used is in
range. A strike isn't used, or checked, in a row whose dip direction is a number.

## Changing the program

Run `stet prove --thorough` to check the proofs, and `stet test --thorough --scripts` to run the
tests. Each module's tests are beside it in src/. Tests of the whole command are in src/main.tests
and src/end_to_end/, and the scripts in test/ try the built program. NOTES.md has the rules that
must always hold, and the finer ones that this page leaves out.

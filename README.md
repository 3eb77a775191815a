# stereonet

Plots the directions of faults on a lower-hemisphere, equal-area net, and finds the families of
parallel faults among them. The SVG shows the grid, each fault's pole, how densely the poles
cluster, each family's average plane and the angles between those planes.

## Running it

    stet build                # writes tmp/main
    tmp/main examples/rift.csv --title "Main Ethiopian Rift" --out tmp/rift.svg
    tmp/main examples/caldera.csv --format text

The examples are made up. The rift has a steep family on opposite rims, and the caldera has a ring
of faults that's too diffuse for an average plane. In a browser, point at a pole to see its name.

A survey is a CSV table, from a file or standard input. It has a `dip` from 0 to 90, a `strike` from
0 to 360 or a dip direction or both, and optionally a `name`.

    name,strike,dip,dip_dir
    R001,012,85,E
    R002,015,88,W

The dip direction's column may be named `dip_direction`, `dip_dir`, `dipdir`, `dip_azimuth`,
`dip_quadrant` or `dip_side`. If there are several, only the earliest in that list is read.
**Any other column is ignored, and with no dip direction's column the right-hand rule holds:** a
fault dips to the right of its strike. So if your sides are under another heading, rename it.

| A dip direction's cell | What it means |
|-|-|
| A number from 0 to 360 | The dip direction, whatever the strike says |
| One of the sixteen compass points (N, NNE, NE and so on), in either case | The side: the strike plus or minus 90°, whichever is nearer. The point has to be at least 20° from both ends of the strike |
| Empty | The right-hand rule, and only where the dip is exactly 0 or 90 |

These can be mixed in one column. A point or an empty cell needs a strike in its row. Any other row
stops the run, with its line and what's wrong.

A quoted cell may have several lines, but ditto marks (`"`) and stray quotes join lines in the same
way. So when a row or the header runs over several lines, each line after its first is split at the
separator, with quotes as ordinary characters. **If any has at least as many cells as the header,
the survey is refused,** with the line where that row or header starts. The rule has two limits:

- It can refuse a real note, such as one with `wet, loose, red` on its second line in a table of
  three columns. The cells after a note count toward its last line, so a first column can never have
  several lines. Put such notes last, or on one line.
- It can miss a swallowed row that's short of cells, and that fault is then lost with no warning.

| Option | What it does |
|-|-|
| `-o`, `--out FILE` | Saves to a file instead of printing |
| `--format text` | Writes a report in place of the plot, with every fault under its family or as scattered |
| `--title TEXT` | Sets the plot's heading |
| `--radius DEGREES` | Sets the counting circle's radius, from 5 to 45 (20 by default) |
| `--min-size N` | Sets the fewest faults that make a family (5 by default) |
| `--set NAME:STRIKE/DIP[SIDE][:CONE]` | Names a set of your own, and may be repeated |
| `--gather DEGREES` | Lets scattered faults join a family that's this near, a whole number from 1 to 45 |

It exits with 1 for a mistake in the survey, 2 for a wrong option or a file that can't be read, and
3 if the output can't be written or would replace a survey. A plot of a million faults takes
10 to 25 s on four cores, or about 40 s with 200 families.

## Naming your own sets

The faults in examples/wonji.csv dip about 78° east and west. The search merges them, and gives a
plane that neither set has:

    tmp/main examples/wonji.csv --format text

    F1: 30 faults, spread 13°, average strike 012°, dip 89° ESE

Name the two sets to part them:

    tmp/main examples/wonji.csv --format text --set "Wonji east:012/75E" --set "Wonji west:012/75W"

    F1 (Wonji east): 16 faults, spread 4°, average strike 012°, dip 77° ESE
    F2 (Wonji west): 14 faults, spread 4°, average strike 193°, dip 78° WNW

Each set needs its own name, with no colon in it. The side is a compass point, as in a survey, and
without one the right-hand rule holds. A set's *cone* holds the faults within 20° of its plane, or
any whole number from 1 to 45, as in `--set border:220/70:15`.

- A fault goes to the nearest set whose cone holds it. If several tie, it's scattered.
- A set with at least `--min-size` faults is a family, whose average plane comes from those faults.
  A smaller one is listed as too small, and its faults are scattered.
- The search still runs on the whole survey. A family that it finds loses the faults that any cone
  holds, and stays only if it keeps more than half of its faults, and at least `--min-size`.

The plot outlines each cone with dashes and dots, in its family's color, or in gray if the set is
too small. A cone of 1° or 2° is no larger than the diamond on an average pole, which may cover it.

## Gathering the near misses

Four of the rift's eleven scattered faults are within 25° of a family's average plane. Gather them,
and its families have 66, 38, 28 and 17 faults:

    tmp/main examples/rift.csv --format text --gather 25

    F1: 66 faults, spread 11°, average strike 015°, dip 85° ESE
      ...
      R054: strike 011°, dip 61° E (gathered)

- A scattered fault joins the nearest family that it can, and stays scattered if several tie.
  There's one round, against the exact average planes as they were before any fault joined.
- Counts, planes, spreads, angles and the families' numbers then include the gathered faults. The
  plot draws them like any other member, and its shading doesn't change.
- A diffuse family has no plane, so it gathers nothing. One that gathering spreads past 25° loses
  its plane.
- **Gathering never crosses the edge of a `--set` cone.** A named family gathers only inside its own
  cone, and a found one only outside every cone. To give a set its near misses, widen its cone.

## How it works

- **Density** counts the poles in a circle on the sphere, with the nearest counting most. It's
  shaded in multiples of an even spread.
- **A found family** is the patch around a prominent peak of the density. Poles in no family are
  scattered. Two clusters can merge if they're less than about two radii apart and have few faults,
  and a large one can hide a small one on its flank. A smaller `--radius` separates them, but at 10°
  or less chance alone often makes a small family. Random directions get a false family about 1 time
  in 20 at 20°, 1 in 5 at 10°, and 1 in 2 at 5° with 300 faults or more.
- **The average plane** comes from the main eigenvector of the family's orientation tensor. The
  *spread* is the root mean square of the poles' angles to it. Over 25°, there's no average plane.
- **The angle** between two planes is the acute one.
- **A label** that would cover a dot or another label moves to clear space. Its reach is 88 pixels
  from where it was, or from the average pole that it names, and room is looked for every 4 pixels.
  With no clear space in reach, a label on a dot stays, and one on another label may cover dots
  instead. If that fails too, **it stays, and one label covers the other.** The report has every
  angle.
- **The legend** lists scattered faults on eight lines at most, and counts the rest. Names share a
  line only if it has at most 30 characters, with their commas and spaces. That allows 12 pixels for
  each, which is more than a capital W takes. Wider characters, such as emoji or some Amharic
  letters, can still run off the page, and so can one long name by itself.

## What's proved, and what's tested

The proofs hold for every run that finishes, with any options. They cover how faults are counted and
grouped. **The geometry that they rely on is only tested:** the formulas for a pole, an angle, an
average plane, a spread and the density. So are reading the options, and writing the report and the
plot.

Proved about the input:
- A table that's accepted gives one fault for each CSV row under its header. But quotes can join
  several lines into one row. Refusing such quotes, choosing the separator, finding the columns,
  reading each cell and naming a bad row are only tested.
- A compass point is accepted exactly when it's at least 20° from both ends of the strike. The dip
  direction is then square to the strike, on that point's side. This is proved to a billionth of a
  degree. Turning the letters into a bearing, the case of exactly 20° and rounding the direction to
  ten places are only tested.
- If the `--set` options are accepted, each gives one set, and no two sets have the same name.

Proved about the families:
- Every fault that was read is in exactly one family, or is once among the scattered.
- A named family has only faults that its cone holds, and a found family has none that any cone
  holds.
- Before gathering, a fault goes to the nearest set whose cone holds it, or to none if several tie.
  A set is a family exactly when it gets at least `--min-size` faults.
- Before gathering, a found family is the faults around one peak of the density, less any that a
  cone holds. It's a family exactly when more than half are left, and at least `--min-size`. Finding
  the peaks, and the faults around each, is only tested.
- Families are numbered from the largest down. The order at equal sizes is only tested.
- A family's average plane and spread come from its own faults, and the density from all the faults.
  A family has a plane exactly when its spread is at most 25°.
- Each pair of families with average planes has one angle, which comes from those two planes. A
  diffuse family has none.
- The order of the faults and of the sets changes neither the density nor any family's number, name,
  members, average plane or spread, even in the last digit.
- Every pole points into the lower hemisphere, and the grid on which peaks are found counts opposite
  directions as one point. That faults on opposite rims then share a family is only tested.

Proved about `--gather`:
- Compared with a run without it, it makes no family, removes none and takes no fault out of one.
- A fault that it adds is within DEGREES of the average plane that its family had before.
- A scattered fault joins the nearest family that's within DEGREES and that the cones allow. It
  stays scattered if there's none, or if several tie. The mark `(gathered)` is only tested.

Only tested:
- That every line with as many cells as the header starts a fault or stops the run, on generated
  tables with stray quotes in the header and the rows.
- That a row dips to the side that's written or is refused, against an exact model, under each
  heading. Both ends of a strike give the same plane, for every point and every tenth of a degree.
- That faults of one plane show it as their average, and that an exact half is rounded upward,
  against an exact model, at every tie.
- That columns that aren't read change nothing, even if their names are repeated.
- That the right families are found: planted ones, in noise and with the survey turned on its side,
  and on both sides of each limit in NOTES.md. A fault on one peak's slope is never another's.
- That opposite directions are one pole. On generated surveys and options, steep faults on opposite
  rims make one vertical family, and reading vertical faults from the other side changes no family.
  A vertical set is the same from either side too.
- Which sets are listed as too small, and their counts, against a plain model of the rules for sets.
- That gathering changes nothing else, such as the order at equal sizes or a small set's count,
  against a plain model of its rules, with sets and without.
- The projection, density, contours and angles, against geometry that's worked out separately.
- That the plot and the report show what the analysis found. Tests read the SVG back, and check the
  shading against its key, each arc against its two poles, and the dots, planes, cones, grid,
  compass and legend. A script compares the plot with the report on 100,000 faults.
- That a label that would hide a pole moves to clear space, if there's some nearby, and that no
  label covers another while it has room, on generated plots and with up to 200 families.
- That names which share a line of the legend fit on the page, by the widths of Helvetica and Arial.
- That `--out` never replaces a file that starts with a survey's header, under each of the headings.
  It does replace a survey that's in UTF-16, has CR line ends, or has a title above its header.

Checked at run time: that the survey is UTF-8, and that every option and every number that's used is
in range. A strike isn't used, or checked, in a row whose dip direction is a number.

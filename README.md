# stereonet

Plots the directions of faults on a lower-hemisphere, equal-area net, and finds the families of
parallel faults among them. The SVG shows the grid, each fault's pole, how densely the poles
cluster, each family's average plane and the angles between those planes.

## Running it

    stet build                # writes tmp/main
    tmp/main examples/rift.csv --title "Main Ethiopian Rift" --out tmp/rift.svg
    tmp/main examples/caldera.csv --format text

Both examples are made up. The rift has a steep family on opposite rims, and the caldera has a ring
of faults that's too diffuse for an average plane. In a browser, point at a pole to see its name.

A survey is a CSV table, from a file or standard input. It has a `dip` from 0 to 90, a `strike` from
0 to 360 or a dip direction or both, and optionally a `name`.

    name,strike,dip,dip_dir
    R001,012,85,E
    R002,015,88,W

The dip direction's column may be named `dip_direction`, `dip_dir`, `dipdir`, `dip_azimuth`,
`dip_quadrant` or `dip_side`. If there are several, only the earliest in that list is read.
**Any other column is ignored, and with no dip direction's column the right-hand rule holds:** a
fault dips to the right of its strike. So if your sides are under another heading, rename it.

| A dip direction's cell | What it means |
|-|-|
| A number from 0 to 360 | The dip direction, whatever the strike says |
| One of the sixteen compass points (N, NNE, NE and so on), in either case | The side: the strike plus or minus 90°, whichever is nearer. The point has to be at least 20° from both ends of the strike |
| Empty | The right-hand rule, and only where the dip is exactly 0 or 90 |

These can be mixed in one column. A point or an empty cell needs a strike in its row. Any other row
stops the run, with its line and what's wrong.

| Option | What it does |
|-|-|
| `-o`, `--out FILE` | Saves to a file instead of printing |
| `--format text` | Writes a report in place of the plot, with every fault under its family or as scattered |
| `--title TEXT` | Sets the plot's heading |
| `--radius DEGREES` | Sets the counting circle's radius, from 5 to 45 (20 by default) |
| `--min-size N` | Sets the fewest faults that make a family (5 by default) |

It exits with 1 for a mistake in the survey, 2 for a wrong option or a file that can't be read, and
3 if the output can't be written or would replace a survey. A plot of a million faults takes
10 to 25 s on four cores.

## How it works

- **Density** counts the poles in a circle on the sphere, with the nearest counting most. It's
  shaded in multiples of an even spread.
- **A family** is the patch around a prominent peak of the density. Poles outside every patch are
  scattered. Two clusters can merge if they're less than about two radii apart and have few faults,
  and a large one can hide a small one on its flank. A smaller `--radius` separates them, but at 10°
  or less chance alone often makes a small family.
- **The average plane** comes from the main eigenvector of the family's orientation tensor. The
  *spread* is the root mean square of the poles' angles to it. Over 25°, there's no average plane.
- **The angle** between two planes is the acute one.

## What's proved, and what's tested

Proved, for every run that finishes, at any `--radius` and `--min-size`:
- A table that's accepted gives as many faults as it has CSV rows under its header. Choosing the
  separator, reading each cell, naming a bad row and refusing a measurement that stray quotes have
  swallowed are only tested.
- Given a strike and a compass point's bearing, the direction that's chosen is square to the strike
  and within 70° of the point. One is chosen just when the point is 20° or more from both ends of
  the strike. All that is to a billionth of a degree. Finding the column, turning letters into a
  bearing, the case of exactly 20° and rounding the answer to ten places are only tested.
- The analysis puts every fault that it's given in exactly one family, or once among the scattered.
- A family is all the faults in one peak's patch, and every patch with at least `--min-size` faults
  is a family. None is smaller, and the largest comes first. Finding the patches is only tested.
- A family's average plane and spread come from its own faults, and it has a plane exactly when that
  spread is at most 25°. The density comes from all the faults. The three formulas are only tested.
- Each pair of families with average planes has exactly one angle, worked out from those two planes,
  and a diffuse family has none. The formula for the angle is only tested.
- The order of the faults changes neither the density nor any family's number, members, average
  plane or spread, even in the last digit.
- Every pole is in the lower hemisphere, and the mesh on which families are found folds opposite
  points into one. Finding a pole's place on that mesh is only tested.

Only tested:
- That a row dips to the side that's written or is refused, against an exact model, under each
  heading. Both ends of a strike give the same plane, for every point and every tenth of a degree.
- That columns that aren't read change nothing, even if their names are repeated.
- That the right families are found: planted ones, in noise and with the survey turned on its side,
  and on both sides of each limit in NOTES.md. A fault on one peak's slope is never another's.
  NOTES.md says how often random directions give a false family.
- That opposite directions are one pole. On generated surveys and options, steep faults on opposite
  rims make one vertical family, and reading vertical faults from the other side changes no family.
- The projection, density, contours and angles, against geometry that's worked out separately.
- That the plot and the report show what the analysis found. Tests read the SVG back, and check the
  shading against its key, each arc against its two poles, and the dots, planes, grid, compass and
  table of angles. A script compares the plot with the report on 100,000 faults.
- That `--out` never replaces a survey, under each of the headings.

Checked at run time: that the survey is UTF-8, and the range of every number in it and of every
option.

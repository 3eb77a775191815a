# stereonet

Plots the directions of faults on a lower-hemisphere, equal-area net, and finds the families of
parallel faults among them. The SVG shows the grid, each fault's pole, how densely the poles
cluster, each family's average plane and the angles between those planes.

## Running it

    stet build                # writes tmp/main
    tmp/main examples/rift.csv --title "Main Ethiopian Rift" --out tmp/rift.svg
    tmp/main examples/caldera.csv --format text

Both examples are made up. The rift has a steep family on opposite rims, and the caldera has a ring
of faults that's too diffuse for an average plane. In a browser, point at a pole to see its name.

A survey is a CSV table, from a file or standard input. It has a `dip` from 0 to 90, either a
`strike` (right-hand rule) or a `dip_direction` from 0 to 360, and optionally a `name`.

    name,strike,dip
    R001,012,85
    R002,195,88

| Option | What it does |
|-|-|
| `-o`, `--out FILE` | Saves to a file instead of printing |
| `--format text` | Writes a report in place of the plot, with every fault under its family or as scattered |
| `--title TEXT` | Sets the plot's heading |
| `--radius DEGREES` | Sets the counting circle's radius, from 5 to 45 (20 by default) |
| `--min-size N` | Sets the fewest faults that make a family (5 by default) |

It exits with 1 for a mistake in the survey, 2 for a wrong option or a file that can't be read, and
3 if the output can't be written. A plot of a million faults takes about 25 s on four cores.

## How it works

- **Density** counts the poles in a circle on the sphere, with the nearest counting most. It's
  shaded in multiples of an even spread.
- **A family** is the patch around a peak of the density that's too prominent to be likely by
  chance. Poles outside every patch are scattered. Two clusters can merge if they're less than
  about two radii apart and have few faults, so try a smaller `--radius` if a family looks double.
- **The average plane** comes from the main eigenvector of the family's orientation tensor. The
  *spread* is the root mean square of the poles' angles to it. Over 25°, there's no average plane.
- **The angle** between two planes is the acute one.

## What's proved, and what's tested

Proved, for every run that finishes:
- The analysis puts every fault that was read in exactly one family, or once among the scattered.
  No family is smaller than `--min-size`.
- A family has an average plane exactly when its spread is at most 25°, and angles are only worked
  out between families that have one. The formulas for the plane and the spread are only tested.
- Every pole is in the lower hemisphere, and the mesh on which families are found folds opposite
  points into one. Finding a pole's place on that mesh is only tested.

Only tested:
- That the right families are found: planted ones, across the rim, in noise, in any order of rows
  and with the survey turned on its side. Random directions still give a false family now and then.
- The projection, density, contours and angles, against geometry that's worked out separately.
- Reading the table, and that the plot and the report show what the analysis found. A script
  compares the two on 100,000 faults.

Checked at run time: the range of every number in the survey and of every option.

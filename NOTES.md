# Notes

## Open questions
None.

## Rules that must always hold
1. A row that can't be read stops the run and is named, and is never skipped or guessed at. Even
   inside quotes, every line under my header that has as many cells as the header starts a fault of
   its own, or stops the run. A line inside quotes that's short of cells isn't a row.
2. A fault never dips away from the side that I wrote in the column that's read. If that side can't
   be told, the run stops and names the row.
3. Every fault that I measured is in exactly one family, or is listed as scattered.
4. A direction and its opposite are the same pole. Steep faults on opposite rims can share a
   family, and their average is steep, not flat.
5. Neither the order of my rows or `--set` options, nor the side from which I wrote a vertical
   plane, changes any family's number, members, plane or spread. With a compass point, the end of
   the strike that I wrote changes nothing at all.
6. Density is measured on the sphere, so a cluster is as dense at the rim as at the center.
7. A family that's too diffuse to have a direction gets no average plane, and no angle to another.
8. Faults that are all one plane, written to two decimals at most, show that same plane as their
   average.
9. A named family has only faults that its cone holds, and a found family has none that any cone
   holds, with `--gather` or without.
10. Gathering only adds faults to families, each within `--gather` degrees of its family's average
    plane as it was before. It never takes a fault out, and never makes or removes a family.
11. Each pole is drawn where it would be on a lower-hemisphere, equal-area net.
12. No label on the net covers another while there's room within its reach.
13. Saving with `--out` never replaces a survey, under any of the headers that are read.

## Other rules
These are the ones that neither SPEC.md nor README.md gives.

### Reading a survey
- Column names ignore case, and `dip direction` and `dip-direction` mean `dip_direction`. A repeated
  name is refused only if it's `name`, `strike`, `dip` or one of the dip direction's six.
- Cells may be separated by commas, semicolons, tabs or bars, and the header decides which. A number
  has a decimal point, never a comma, and may end in `°`. A survey with no rows is refused.
- A compass point that's less than 20° from the strike is refused even where the dip is 0° or 90°.
  A dip direction's cell that has only spaces is empty.
- A row that runs over a line with enough cells is named by its first line, even if a quote further
  down is misplaced too. Any other misplaced quote is named by its own line.
- A fault with no name is called by its line in the file. Names don't have to be unique.

### Finding families
- A peak has to stand 3.5 standard errors above the median density, and 2.5 above any ridge to a
  higher peak, at every radius. Both must also be under three quarters of its height. So a fault by
  itself makes no found family, whatever `--min-size` says.
- Before gathering, a found family ends where the density of the other poles falls to a tenth of its
  peak, or to within 1.5 standard errors of the median, and never past the valley to another.
- Of families of equal size, named ones come first, by the code points of their names, and then
  found ones, in their order without `--set` or `--gather`.

### Sets and gathering
- In `--set`, a number may have spaces around it and end in `°`, as in a survey. It can't have an
  exponent, so `75E-15` is refused. A wrong `--set` stops the run before the survey is read.
- The count for a set that's too small is of the faults that went to it. That leaves out any in its
  cone that tied, or went to a nearer set. Gathering doesn't change that count.
- A fault that tied between sets, or went to one that's too small, can be gathered by any named
  family whose cone holds it.
- A family that can't gather a fault, for want of a plane or because of a cone, doesn't tie for it.

### Rounding
- A fault's angle to a set or to an average plane is rounded to eight places before it decides a
  tie, or whether the fault is in a cone or near enough to gather.
- A strike, dip, spread or angle that's shown is rounded to eight places, and then to whole degrees,
  where an exact half goes upward. A direction that's halfway between two compass points, to eight
  places, takes the clockwise one.
- A spread is judged before it's rounded to whole degrees, so a family shown with 25° may have a
  plane or not.
- Strikes are shown by the right-hand rule. A dip that rounds to 90° is "vertical", with a strike
  below 180°, and one that rounds to 0° is "horizontal".

### The plot
- A vertical fault's dot is on the rim opposite the dip direction that was written down. A vertical
  average's pole is on the rim with most of its family's dots.
- The families' colors repeat after eight.
- The net has arcs between the four largest families with average planes. The legend has the angles
  between eight, and says when the report has more.
- A label that moves goes along its own arc or plane if it can. Clear space is inside the rim, and
  2 pixels from every dot, diamond and other label. A family's label also keeps off the other
  planes, unless that would leave it on a label.
- Of two labels that overlap, one that has clear space moves before one that would cover dots.
  Otherwise an angle's label moves before a plane's, and a plane's before a pole's. The compass's
  words and the diamonds count as labels that never move.

### Saving
- `--out` replaces its file all at once. It refuses a file that it can't read, since that could be a
  survey.

# Notes

## Open questions
None.

## Rules that must always hold
1. Every fault that I measured is in exactly one family, or is listed as scattered.
2. A direction and its opposite are the same pole. Steep faults on opposite rims can share a
   family, and their average is steep, not flat.
3. A family that's too diffuse to have a direction gets no average plane, and no angle to another.
4. Each pole is drawn where it would be on a lower-hemisphere, equal-area net.
5. Density is measured on the sphere, so a cluster is as dense at the rim as at the center.
6. Neither the order of my rows or `--set` options, nor the side from which I wrote a vertical
   plane, changes any family's number, members, plane or spread.
7. A row that can't be read stops the run and is named. It's never skipped or guessed at.
8. A fault never dips away from the side that I wrote in the column that's read. If that side can't
   be told, the run stops and names the row.
9. With a compass point, it makes no difference which end of the strike I wrote.
10. Saving with `--out` never replaces a survey, under any of the headers that are read.
11. A named family has only faults that its cone holds, and a found family has none that any cone
    holds.
12. Gathering never takes a fault out of a family, and never makes or removes a family.
13. A gathered fault is within `--gather` degrees of its family's average plane as it was before
    gathering.
14. Every line under my header that has as many cells as the header starts a fault of its own, or
    the run stops and names a line.
15. No label on the net covers another while there's room within its reach.
16. Faults that are all one plane, written to two decimals at most, show that same plane as their
    average.

## Other rules
The owner has made these decisions:
- The header says whether a direction is a strike or a dip direction.
- A found family is a peak of the density, so a small cluster on a large one's flank may be
  scattered. A named set with at least `--min-size` faults is a family, peak or not.
- A fault goes to the nearest set whose cone holds it, by angles that are rounded to eight places.
  It's scattered if several tie, or if that set is too small.
- With `--gather`, a scattered fault then joins the nearest family that it can, in one round. Its
  angles are to the exact averages, and are rounded to eight places. It stays if several tie.
- Gathering never crosses the edge of a `--set` cone. A named family gathers only inside its own
  cone, and a found one only outside every cone.
- A found family loses every fault that a cone holds. It stays only if it keeps more than half of
  its faults, and at least `--min-size`.
- A peak's bar is the same at every radius. Surveys of random directions get a false family about
  1 time in 20 at 20°, 1 in 5 at 10°, and 1 in 2 at 5° with 300 faults or more. README.md keeps its
  warning about small radii.
- A spread of over 25°, before it's rounded to whole degrees, is too diffuse. So a family shown with
  25° may have a plane or not.
- A strike, dip, spread or angle that's shown is rounded to eight places, and then an exact half
  goes upward. A direction that's then halfway between two compass points takes the clockwise one.
- Only its number of cells tells a row inside quotes from a line of a note. So for rules 1 and 7,
  one that's short of cells isn't a row.
- A title or a name that's too long for the page is cut off at its edge.

And these hold too:
- Column names ignore case, and `dip direction` and `dip-direction` mean `dip_direction`. A repeated
  name is refused only if it's `name`, `strike`, `dip` or one of the dip direction's six.
- A compass point that's less than 20° from the strike is refused even where the dip is 0° or 90°.
  A dip direction's cell that has only spaces is empty.
- Cells may be separated by commas, semicolons, tabs or bars, and the header decides which. A number
  has a decimal point, never a comma, and may end in `°`. A survey with no rows is refused.
- A row that runs over a line with enough cells is named by its first line, even if a quote further
  down is misplaced too. Any other misplaced quote is named by its own line.
- A fault with no name is called by its line in the file. Names don't have to be unique.
- Angles are shown in whole degrees, and strikes by the right-hand rule. A dip that rounds to 90°
  is "vertical", with a strike below 180°, and one that rounds to 0° is "horizontal".
- A vertical fault's dot is on the rim opposite the dip direction that was written down, but that
  side changes no family. A vertical average's pole is on the rim with most of its family's dots.
- Families are numbered from the largest. At equal sizes named ones come first, by the code points
  of their names, and then found ones, in their order without `--set` or `--gather`. Colors repeat
  after eight.
- In `--set`, a number may have spaces around it and end in `°`, as in a survey. It can't have an
  exponent, so `75E-15` is refused. A wrong `--set` stops the run before the survey is read.
- The count for a set that's too small is of the faults that went to it. That leaves out any in its
  cone that tied, or went to a nearer set. Gathering doesn't change that count.
- A family that's too diffuse, or that rule 11 keeps a fault out of, neither gathers that fault nor
  ties for it. A fault that tied between sets, or went to one that's too small, can be gathered by
  any named family whose cone holds it.
- A family that gathering spreads past 25° keeps all its faults, and loses its plane and its angles.
- A peak has to stand 3.5 standard errors above the median density, and 2.5 above any ridge to a
  higher peak. Both must also be under three quarters of its height. So a fault by itself makes
  no found family, whatever `--min-size` says.
- Before gathering, a found family ends where the density of the other poles falls to a tenth of its
  peak, or to within 1.5 standard errors of the median, and never past the valley to another.
- The net has arcs between the four largest families with average planes. The legend has the
  angles between eight, and eight lines of scattered faults, and says when the report has more.
- A label that moves goes along its own arc or plane if it can. Clear space is inside the rim, and
  2 pixels from every dot, diamond and other label. A family's label also keeps off the other
  planes, unless that would leave it on a label.
- Of two labels that overlap, one that has clear space moves before one that would cover dots.
  Otherwise an angle's label moves before a plane's, and a plane's before a pole's. The compass's
  words and the diamonds count as labels that never move.
- `--out` replaces its file all at once, and refuses to replace a survey: any file that starts with
  a survey's header, or that it can't read to find out.

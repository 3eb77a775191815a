# Reviews

## 2027-01-08, at 075c503

One bug was found. Every result below is from the built program, with `--format text` for reports.

### What was tried
- 1,500 generated surveys with ties, vertical and flat planes, sets and `--gather`, against a
  separate model of the averages, spreads, angles, gathering and dots. Each was also run shuffled,
  with its vertical faults written from the other side. All agreed.
- Planted families, rings, girdles and noise, and two plots looked at in a browser.
- Odd numbers, headings, quotes, line ends and names, files cut short, wrong options, and the
  program's own output as its input.
- `--out` onto the survey, by its name and by both kinds of link, onto a folder and onto a full disk.
- A million faults: a plot took 17 s with 2 families, and 22 s with 96 and `--gather 45`.

### Bug: ditto marks in three columns lose every second fault, with no warning

    name,strike,dip,site,rock,by
    R1,10,60,Wonji,basalt,AB
    R2,12,61,",","
    R3,100,30,",","
    R4,14,62,Gedemsa,tuff,AB

**The right answer** is to exit with 1 and name line 3, as it does with ditto marks in one column, or
else to read all four faults. NOTES.md says that every measured fault is in a family or is listed as
scattered (rule 1), that no row is skipped (rule 7), and that rows swallowed by ditto marks are
refused.

**The program** exits with 0 and prints `3 faults: 0 families, 3 scattered`. R3 is nowhere. With one
full row and then ten rows of such marks, the report and the plot have 6 of the 11 faults, and the
family's count and average come from those six.

It also happens with semicolons or tabs, with the three columns before the strike, and with five
columns after the dip. In the tables tried, it took an even number of rows with the marks.

### For the owner to decide
README.md or NOTES.md allows each of these, but each could hurt a user. The worst is first.

1. **Should a heading that's nearly a dip direction's be refused?** `strike,dip,DipDirection` with
   the row `10,60,280` gives `dip 60° E`, with no warning, for a fault that dips west. So do
   `dip direction (deg)`, `dip_dir.` and `dip dir` with a no-break space.
2. **Should ditto marks be refused when they swallow a row whose dip can't be read?** Under
   `strike,dip,site`, the rows `12,61,"` and `100,30W,"` give one fault and exit with 0. So does an
   empty dip in the second. Without the marks, that row would stop the run.
3. **Should a fault be gathered by a far family when a cone bars it from a nearer one?** Take strike
   10 with dips 18 to 22, 78 to 82, and 59. With `--gather 45`, the 59 joins the steep family, 21°
   away. Add `--set steep:10/80`, and it joins the shallow one, 39° away, whose average dip goes from
   20° to 25°. This is part of the open question in NOTES.md, which says only that it misses the set.
4. **Should `--out` spare a survey that the program can't read as it stands?** It replaces one that's
   in UTF-16, has CR line ends, or has a title above its header. With such a title,
   `tail -n +2 survey.csv | tmp/main --out survey.csv` exits with 0, and the measurements are gone.
5. **Should a row that contradicts itself be refused?** Under `strike,dip,dip_direction`, the row
   `10,60,10` is reported as strike 280°, and `999,60,100` is accepted. With `dip_side` as a fourth
   column, `10,60,100,W` dips east.
6. **Should the output say that gathering cost a family its plane?** At strike 10, five dips of 45
   and one each of 1, 88 and 89 give a family with a spread of 0°. With `--gather 45` it's just "too
   diffuse for an average plane".
7. **Should the output warn of merged or chance families?** At strike 10, five dips of 50 and five of
   75 give one family with a dip of 63°, which no fault is near. Of 100 surveys of 300 random
   directions, 6 had a family at the default radius, 11 at 10° and 39 at 5°. Only README.md and
   NOTES.md warn of these.

## 2027-01-08, second review, at bfd77cd

Four bugs were found. The first loses faults, but needs rare input. The other three are in how a
right answer is shown. The code hasn't changed since the review above, so its bug is still open.

### What was tried
- 1,000 generated plots with sets and vertical and flat families, read back against separate geometry
  for the planes, arcs, cones and shading. They agreed, but for one point on a contour's edge at
  `--radius 5`. Labels were checked for overlap there and in 990 more plots, and some in Chromium.
- 400 surveys of planted families of unequal sizes, at radii from 10° to 45°, and 800 random rings.
- Markup, control characters and Amharic in names, titles and sets. Every SVG was well-formed. This
  machine has no Amharic font, so how wide such names are drawn wasn't checked.
- Quotes in the header, line numbers after notes of several lines, a 30 MB cell and 20,000 columns.
- Other spellings of the options, and `--out` onto a pipe, a dangling link, a private file, and the
  survey by way of `/dev/stdin` and `/dev/stdout`.
- 300,000 faults with 100 sets: a report took 3 s. A million with 202 families at `--radius 5`: a
  plot took 38 s, where README.md says 10 to 25 s.

### Bug 1: a stray quote in the header loses faults, with no warning

    strike,dip,"throw
    10,60,3
    12,61,4"
    14,62,5

**The right answer** is to exit with 1 and name line 1. NOTES.md says that no row is skipped
(rule 7), and that a quoted cell is refused if one of its lines reads as a row with a dip. With the
opening quote moved down to `10,60,"3`, the table is refused.

**The program** exits with 0 and reports `1 fault`, the one on line 4. The rows down to the inch mark
are gone. A ditto mark in place of the inch mark closes such a quote too.

### Bug 2: one angle's label covers another's, so 90° reads as 9
Under `strike,dip`, write each of `0,60`, `0,10` and `180,30` five times, and look at the plot.

**The right answer** is a label that reads `F1–F3 90°`. SPEC.md says that the SVG shows the angles,
and most of the net is empty. NOTES.md moves a label only off a dot, but a wrong number is no use.

**The program** draws `F2–F3 40°` over its end, and leaves `F1–F3 9`. With `0,10`, `0,45` and `0,80`,
the whole of `70°` is hidden. The legend and the report are right. The cases seen have three or four
families that strike near north, as a rift's do. Of 990 plots of such families, 29 had this.

### Bug 3: the legend cuts off scattered names that would fit on the page

    name,strike,dip
    KOKA_DAM_DOWNSTREAM_W01,10,60
    KOKA_DAM_DOWNSTREAM_W02,100,30

**The right answer** is to list both names whole. NOTES.md lets a name be cut off if it's too long
for the page, but each of these takes about half of the legend's width.

**The program** puts both on one line, which runs 22 pixels off the page in Chromium with Liberation
Sans. The second name loses `W02`, the part that says which fault it is. Four other styles of long
names in capitals ran over by 2 to 13 pixels. The report is right.

### Bug 4: identical faults can be shown a degree away from their own average
Under `strike,dip`, write `10,60.5` five times, and use `--format text`.

**The right answer** is one dip for the faults and their average, since they're the same plane.

**The program** prints `spread 0°, average strike 010°, dip 60° E` over five faults with
`dip 61° E`. With `10,70.5`, both are 71°. Of 100 planes with strike and dip in half degrees, 30
disagreed with their own average. It's only the rounding of an exact half, so it does little harm.

### For the owner to decide
README.md or NOTES.md allows each of these, but each could hurt a user. The worst is first.

1. **Should a ring of faults so often get an average plane?** With random strikes and dips from 60°
   to 80°, as around a caldera, no strike is preferred. Yet with the default options, a family had an
   average plane in 57 of 100 surveys of 30 faults, 66 of 60, 46 of 120 and 40 of 300. The rate that
   NOTES.md accepts, 1 in 20, is for wholly random directions, and README.md warns only of small radii.
2. **Should a tight cluster be scattered because of faults that are far from it?** Ten rows of `10,5`
   are a family. Add a ring of 300, at every sixth degree of strike with dips 50, 60, 70, 80 and 90,
   and there's no family, even with fifteen. The nearest ring fault is 45° away, and `--radius 10`
   finds the cluster. At `--radius 45`, 32 of 68 surveys lost a planted family that was at least 85°
   from every other. This follows from the bar over the median in NOTES.md, but README.md warns only
   of a cluster on a large one's flank.
3. **Should a number under `dip_quadrant` or `dip_side` be read as degrees?** If quadrants are
   numbered 1 to 4, then under `strike,dip,dip_quadrant` the rows `10,60,2` and `10,60,4` are
   reported as strikes 272° and 274°, both dipping north, with no warning.
4. **Should the diamond on an average pole hide its family's dots?** Six faults within a degree of
   strike 10 and dip 60 show no dot at all. README.md says only that it may cover a narrow cone.

# Reviews

## 2027-01-08, at 075c503

One bug was found. Every result below is from the built program, with `--format text` for reports.

### What was tried
- 1,500 generated surveys with ties, vertical and flat planes, sets and `--gather`, against a
  separate model of the averages, spreads, angles, gathering and dots. Each was also run shuffled,
  with its vertical faults written from the other side. All agreed.
- Planted families, rings, girdles and noise, and two plots looked at in a browser.
- Odd numbers, headings, quotes, line ends and names, files cut short, wrong options, and the
  program's own output as its input.
- `--out` onto the survey, by its name and by both kinds of link, onto a folder and onto a full disk.
- A million faults: a plot took 17 s with 2 families, and 22 s with 96 and `--gather 45`.

### Bug: ditto marks in three columns lose every second fault, with no warning

    name,strike,dip,site,rock,by
    R1,10,60,Wonji,basalt,AB
    R2,12,61,",","
    R3,100,30,",","
    R4,14,62,Gedemsa,tuff,AB

**The right answer** is to exit with 1 and name line 3, as it does with ditto marks in one column, or
else to read all four faults. NOTES.md says that every measured fault is in a family or is listed as
scattered (rule 1), that no row is skipped (rule 7), and that rows swallowed by ditto marks are
refused.

**The program** exits with 0 and prints `3 faults: 0 families, 3 scattered`. R3 is nowhere. With one
full row and then ten rows of such marks, the report and the plot have 6 of the 11 faults, and the
family's count and average come from those six.

It also happens with semicolons or tabs, with the three columns before the strike, and with five
columns after the dip. In the tables tried, it took an even number of rows with the marks.

### For the owner to decide
README.md or NOTES.md allows each of these, but each could hurt a user. The worst is first.

1. **Should a heading that's nearly a dip direction's be refused?** `strike,dip,DipDirection` with
   the row `10,60,280` gives `dip 60° E`, with no warning, for a fault that dips west. So do
   `dip direction (deg)`, `dip_dir.` and `dip dir` with a no-break space.
2. **Should ditto marks be refused when they swallow a row whose dip can't be read?** Under
   `strike,dip,site`, the rows `12,61,"` and `100,30W,"` give one fault and exit with 0. So does an
   empty dip in the second. Without the marks, that row would stop the run.
3. **Should a fault be gathered by a far family when a cone bars it from a nearer one?** Take strike
   10 with dips 18 to 22, 78 to 82, and 59. With `--gather 45`, the 59 joins the steep family, 21°
   away. Add `--set steep:10/80`, and it joins the shallow one, 39° away, whose average dip goes from
   20° to 25°. This is part of the open question in NOTES.md, which says only that it misses the set.
4. **Should `--out` spare a survey that the program can't read as it stands?** It replaces one that's
   in UTF-16, has CR line ends, or has a title above its header. With such a title,
   `tail -n +2 survey.csv | tmp/main --out survey.csv` exits with 0, and the measurements are gone.
5. **Should a row that contradicts itself be refused?** Under `strike,dip,dip_direction`, the row
   `10,60,10` is reported as strike 280°, and `999,60,100` is accepted. With `dip_side` as a fourth
   column, `10,60,100,W` dips east.
6. **Should the output say that gathering cost a family its plane?** At strike 10, five dips of 45
   and one each of 1, 88 and 89 give a family with a spread of 0°. With `--gather 45` it's just "too
   diffuse for an average plane".
7. **Should the output warn of merged or chance families?** At strike 10, five dips of 50 and five of
   75 give one family with a dip of 63°, which no fault is near. Of 100 surveys of 300 random
   directions, 6 had a family at the default radius, 11 at 10° and 39 at 5°. Only README.md and
   NOTES.md warn of these.

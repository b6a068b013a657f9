# Pipe Corrosion Patch Map

This web page takes a grid of wall readings from a pipeline dig to a sheet for engineering review.
You paint the corrosion on the grid. The page merges it into groups, plots their depth profiles,
gives each a safe pressure and lays stock sleeves over them. It approves no repair, so read its
[limits](#limits) before you rely on it.

It has no server, and is written in Stet. Run these from the project's top folder:

    stet run --watch          # serves it and prints its address; this needs Node 22.15 or later
    stet prove && stet test   # checks it
    stet release              # writes the site to site/dist

## From readings to a sheet

The first visit opens a made-up dig. These steps replace it with a small one, and keep its settings.

1. Press **Paste readings**, and paste these lines. Enter an outside diameter of 400, a nominal wall
   of 10 and a column length of 50.

```
10 10 10 10 10 10 10 10 10 10 10 10
10 10 10 10 10 10 10 10 10 10 10 10
10 10 10 8.5 6 5 6 8.5 10 10 10 10
10 10 10 10 10 10 10 10 10 10 10 10
```

2. The preview says "12 along × 4 around, 0 missing". Press **Use these readings**.
3. Beside the map, enter a yield strength of 359 and an operating pressure of 12. On a real dig,
   enter your company's distances and sleeves there too, since the starting values aren't from any
   standard.
4. Press **Auto-paint**. Group G1 appears at 150 to 400 mm. Its thinnest reading is 5 mm, and it
   Fails at 10.98 MPa. On a real dig, first paint the girth welds as Weld and the lengthwise seam as
   Long seam, and paint any readings that you doubt as Doubtful. The arrow keys and Space paint too.
5. Press **Tick all that don't pass**. Sleeve S1 is 450 mm long, from 50 to 500 mm. The lowest safe
   pressure is 10.98 MPa, and the lowest that no sleeve covers is None. The only point for review is
   "No welds are painted, so the sleeves avoid none."
6. Open **Review sheet**, and print it. **Save job** keeps the dig as a file, and **More** downloads
   the profiles as CSV.

## The rules

### Readings

- Readings come from a spreadsheet or a CSV file, in millimeters or inches, and a job has one unit.
  Each line runs downstream. The lines go clockwise from 12:00, evenly spaced all the way round.
- Write `-` for a missing reading. It can be blank, unless the values are in a single column or are
  separated only by spaces. A thickness of 0 is a hole.
- A line with too few values is refused. So is a table that's lined up with spaces, if one gap is
  wide enough to be a blank.
- A single column is refused if it has a blank line anywhere above its last value, even above a
  skipped heading, and the refusal names the first. Blank lines after it, or around a wider table,
  are ignored. A column with a label on each line counts as a wider table.
- Past the third decimal, a thickness is rounded down and a depth up. A loss is shown rounded up to
  a whole percent.

### Pit depths

- A depth stands for the nominal wall less that depth, so 0 is no loss, and an empty cell is
  missing. One that's negative or deeper than the wall is refused, with its line and place.
- From there the page works on the wall left, in a correction and the CSV too. So depths give the
  same groups, figures, verdicts and sleeves as the wall readings that they stand for.
- Changing the nominal wall keeps every depth and moves the wall left, in one Undo step. A cell that
  was corrected to more than the wall stays that much above it. A wall that's less than the deepest
  pit is refused, even if that pit is unpainted or doubtful. In a job of wall thickness, the
  readings stay as they are.
- A job remembers which kind of readings it has, and the paste dialog starts at that. The sheet's
  basis says if they're depths.

### Paint

- A reading is *trusted* unless it's missing or painted Doubtful. It's *thin* if its exact loss
  reaches the threshold, so 9.5% isn't thin at 10%, though it's shown as 10%.
- A cell is *unsound* if it isn't painted as corrosion, and is thin, doubtful or missing. A missing
  reading on a long seam isn't unsound just for that, though it's still missing for every figure.
- Auto-paint paints the thin readings as corrosion, and the missing ones that aren't on a weld or a
  long seam.
- Painting or erasing changes just one kind of paint, so tidying a patch can't take a weld away.

### Groups and profiles

- Only painted corrosion makes a group. Two groups merge if the gap between them is within both
  interaction distances, along the pipe and around it, across the top seam too. Gaps are measured
  between whole groups, so merging repeats until none qualify.
- A distance is a length, or a multiple of the wall such as `6t`. A gap runs from cell edge to cell
  edge, on the outside diameter, and one that equals the distance merges. The circumference is
  rounded down and a multiple of the wall up, by a thousandth or two, so a borderline gap merges.
- A group's *box* is the smallest that holds it, and the wall between any two of its cells that are
  close enough around the pipe to merge. Its Thinnest figure is the thinnest trusted reading in that
  box, painted or not. Its profile has the same for each column.
- A missing reading is never taken for full thickness. A figure that an untrusted reading could make
  worse is shown with ≤ or ≥, and with no trusted reading it's Unknown, which breaks the profile. A
  doubtful reading is given beside the figure if it's thinner than all the trusted ones.

### Safe pressures and verdicts

- Nothing is assessed, and the table has no columns for it, until the job has a yield strength and
  an operating pressure. The yield is 160 to 490 MPa, or 23,000 to 71,000 psi in an inch job, where
  a comma may separate thousands. The pressure is above 0. The safety factor is 1 to 5, and starts
  at 1.39.
- A safe pressure is by ASME B31G's effective-area method. A *run* is a stretch of the profile with
  a trusted reading in every column. The figure is the weakest run's failure pressure, divided by
  the factor, and rounded down to 0.01 MPa or 1 psi. The profile marks that run. Of runs that tie to
  twelve digits, it marks the shortest, and then the one upstream.
- A group has no figure if it has no run, or a trusted loss that shows as 80% or more.
- A group **Fails** if it has that loss, or its figure is below the operating pressure. Otherwise
  it's **Unproven** if it has a doubt, and else it **Passes**. A verdict changes no group, profile
  or sleeve.
- Each of these is a *doubt*, and puts ≤ on the figure:
  - Its box has an untrusted reading.
  - It could grow. That is, something would join it, even through another group, if all the unsound
    cells were painted as corrosion, along with any one unread cell on a long seam.
  - It's in the grid's first or last column.
  - One of its cells is on or touches Weld or Long seam paint.
  - The outside diameter is less than 8 times the nominal wall, which suggests a slip of unit. The
    paste dialog warns of that too, but refuses nothing.
- The two totals are the lowest figure of all the groups, and of those that no sleeve covers. A
  total has ≤ if one of its groups has a doubt or the grid has an unsound cell, and is Unknown if
  one has no figure. With no groups, it's Unknown if the grid has an unsound cell, and else None.

### Sleeves

- You tick the groups to sleeve. "Tick all that don't pass" adds those groups, and unticks none. A
  group stays ticked as it grows or merges, and so does all that's left of it after erasing.
- A sleeve runs at least the margin past each group that it covers, and stays that far from every
  other.
- Both ends are on the grid, and at least the weld clearance from the grid's ends, from Weld paint,
  from a wholly blank column and from each column that has an unsound cell. A sleeve may bridge
  those welds and columns.
- An end may cross a Long seam, unless the cell has Weld paint too. Long seam that fills a column
  all the way round counts as Weld.
- Sleeves are stock lengths, and are at least the weld clearance apart. The layout covers as many
  ticked groups as it can, with the least steel and then the fewest sleeves.
- A ticked group with no sleeve is Not covered, and the page says why. It may be crowded out by
  other sleeves, or need a special length, or have nowhere for an end. If the grid has unsound
  cells, the reason names them as a possible cause.

### Points for review

The serious points come first. Both they and the others go from the pipe to its groups, its sleeves
and the grid. These are serious:
- The diameter is less than 8 walls, whether or not the job has its pressures.
- A group doesn't pass and has no sleeve, or is ticked and isn't covered.
- A reading shows a loss of 80% or more, even if it's doubtful or unpainted, and whatever the
  threshold. Of the unpainted ones, the point places the deepest.
- A group is in the first or last column, ticked or not, and so may run on past the grid.
- An unpainted thin reading is under no sleeve, in a job that has its pressures. The point then adds
  that such readings have no safe pressure until they're painted.

The others tell of:
- Untrusted readings in a group, near one or elsewhere, and any other unpainted thin readings.
- A weld that a sleeve bridges, an end that touches a column with Long seam, with the seam's clock
  position, and a missing, thin or doubtful reading under an end.
- Likely slips: a median far from the nominal wall, a reading over 125% of it, and sleeves with no
  weld painted.
- A job of depths, whose thickness should be checked at each sleeve's ends before welding.
- Every stretch that has an unsound cell, to measure again, even if it's a weld that couldn't be
  read. This one comes last.

### Jobs and Undo

- The browser keeps one job, and the page warns before it replaces that.
- A new dig starts with no yield or operating pressure. It keeps the company's rules and safety
  factor, unless it's in the other unit. New readings for the same dig may be of either kind, and
  keep the paint and all of those settings.
- A job that an older page saved still opens. If that page had no Long seam paint or no pressures,
  the job has none, and if it took no depths, the readings are wall thickness.
- With the cursor in a field, the keys for undo and redo do nothing, so leave the field or use the
  Undo button. Except while it's being typed in, a field shows the value that the verdicts come
  from.

## What's proved, and what's only tested

The proofs hold for every job. Most run from its readings, paint and settings to its groups, figures
and sleeves. Tests try examples and random jobs, and many compare the code with a slow model. That
model does its own merging, measuring and planning, but takes each group's box from the code, and
works out safe pressures from the code's profiles.

**Readings and depths.** It's proved that one pasted depth is accepted or refused by the rule, and
leaves the right wall. So is what a new nominal wall does to either kind of job, and that it changes
no paint or other setting. It's only tested that the rest of the text and the typed settings are
read correctly, that each cell's reading is looked up in the right place, and that depths give the
same answers as wall readings.

**Paint.** It's proved that painting or erasing changes no paint but its own kind in the given
cells, that ticking changes just the given cells' ticks and painting changes none, and that
Auto-paint picks the right cells. A correction is proved to change no other reading, and no paint,
dimension or company rule. Which cells a stroke or a tick takes is only tested, as is all else that
erasing and correcting keep, such as a group's tick.

**Groups and profiles.** It's proved that each painted cell is in exactly one group, that no other
cell is in any, and that cells that touch are together. No two groups are left that qualify to
merge, and none is joined needlessly. The box, the Thinnest figure and each column of the profile
are proved too, and that an inexact thickness or loss is worded with ≤, ≥ or Unknown. The groups'
numbering, their counts of patches and of untrusted readings, and that the order of painting changes
nothing are only tested.

**Safe pressures and verdicts.** It's proved that each group has the figure, the verdict and the
doubts that the rules give, and that the marked run gives its figure. A group that passes has a
trusted reading in every cell of its box, can't grow, and is on a pipe of at least 8 walls. A total
is proved to be the lowest figure of the groups that go into it, to be Unknown if one has no figure,
and never to be None or exact while one has a doubt or any cell is unsound. These are only tested:
- The formula in the proofs (`allows`, in rules/effective_area.stet) is the effective-area method's.
- The doubt about growing isn't raised needlessly, and nor is a total's ≤ or Unknown.
- The right run is marked in a tie, the right groups go into each total, and figures are written
  correctly.
- A group that passes keeps its figure when the unknown wall is filled in, and still passes after
  Auto-paint with the same cells and figure.
- The yield, the operating pressure and the factor change no group, profile or sleeve.

**Sleeves.** It's proved that the sleeves keep every margin and clearance, are stock lengths, and
cover as many ticked groups as any such layout could. So all the wall within the clearance of an end
has a trusted reading that isn't thin, unless it's painted corrosion or an unread long seam. It's
also proved that a group is called covered just if it is, and crowded out just if a stock sleeve
could cover it alone, that a special length would be safe, and that the button picks just the
unticked groups that don't pass. The least steel, the fewest sleeves, centering and the list of
welds are only tested. So are the choice among the other reasons and that their length is the
shortest, whose proofs stop at the planner.

**Points for review and the page.** The stretches to measure again are proved to take in just the
columns that have an unsound cell. It's only tested that neighboring stretches are joined, that any
point is raised, and that no job causes a panic. Nothing that's drawn is proved. Page tests read
back the map, the tables, the profiles, the sheet and the downloads. They also try old saves, Undo,
bad entries, two tabs and the largest grids.

## Limits

These could make failing pipe look safe:
- The page covers only blunt metal loss under internal pressure.
- Thin wall that isn't painted gets no safe pressure or sleeve of its own.
- A group can pass near the grid's end, though corrosion just past the grid could join it.
- A group can pass with a weld inside its box, if none of its cells touches that weld.
- Unread long seam cells are tried one at a time, so several together could join a group that
  passes, and make it fail. The sheet says so.
- Pit depths take the nominal wall on trust, so a 0 counts as full wall, even under a sleeve's end.
- A slip of unit can go unseen, such as depths in inches in a mm job.
- In psi, 1.000 is one and not a thousand, so an operating pressure that's typed that way is far too
  low.
- "It's the same dig" keeps the paint by column even if the grid's start has moved, so a sleeve
  could end on the real weld.
- Some blanks can't be seen, so check the size in the preview. They're those at the end of a single
  column, and at either end of each line of a table that's lined up with spaces.
- A lone column of values like "9,5" is read as two, of 9 and 5, so write those with a decimal
  point.
- A comma or a semicolon in a skipped heading changes how the lines are split, so they can be
  misread or refused.
- Labels can overlap on a long dig's printed map, and hide that a group fails, though the tables are
  right.

These could leave a group without its sleeve:
- Ticking a group that passes can take the sleeve off one that fails, and serious points then say
  so.
- A shorter distance, or a thinner wall with a distance such as `6t`, can split a group, and untick
  a part that had joined it since it was ticked.
- The first click on "Tick all that don't pass" can be lost after typing a first pressure.
- A special length that a reason asks for might not leave room for the other sleeves.
- In an older job, a long seam that was painted as Weld bars every end until it's erased.

The rest could cost you time or work:
- A grid can have up to 360 rows, 1,000 columns and 40,000 readings. No length can be over
  1,000,000, so a new nominal wall is refused if it would take a reading past that.
- A file must be UTF-8, so one in Windows-1252 that has a ° in it is refused as not plain text.
- A sheet of depths that's empty between its pits needs its zeros filled in, or Auto-paint marks all
  that wall as corrosion. Those empty cells can also set off the warning about the median.
- Undo keeps 100 steps, and a reload or a change in another tab empties it.
- A browser that crashes can lose the last minute's work.
- Stet's pages are experimental, and this one has been tried only in Chromium.

## The code

In site/src, rules/ has the plain functions and their claims, drawing/ makes SVG paths, state/ has
the vars, and views/ has the markup. Start at `assess`, in rules/assessment.stet. Its claims are in
the terms of rules/requirements.stet, and their lemmas are in rules/proofs/. The points for review
are listed in rules/findings.stet.

The requirements, the other spec functions and the model in rules/model.tests repeat the code on
purpose, so keep them apart from it. rules/against_model.tests compares the code with the model, and
rules/properties.tests has the tests of random jobs that need none.

A view's tests are beside it, and those that cross several views are in site/src, by subject. They
share the steps in driving.tests, the questions in reading.tests and the jobs in
rules/drawn_jobs.tests. The files in old_saves/ are jobs just as earlier pages wrote them.

The page uses Stet's look, data_table, undo, uploads, icons, dialog, toasts, tabs, menus, tooltips
and shortcuts. These might have fitted, and were left:
- **zoomable's frame** pans on a drag and on the arrow keys, which here paint. Only its buttons are
  used, and the zoomed map scrolls.
- **data_table's grid** edits records with named fields. The readings are a matrix to paint on.
- **panes** fill a parent of fixed height. This page scrolls as one, and its settings need no
  resizing.

# Pipe Corrosion Patch Map

A web page that takes a grid of wall readings from a pipeline dig to a sheet for engineering review.
It merges painted corrosion into groups, plots their depth profiles, gives each a safe pressure and
lays stock sleeves over them. It covers only blunt metal loss under internal pressure, and approves
no repair.

It has no server, and is written in Stet. Stet's pages are experimental, and this one has been tried
only in Chromium.

    stet run --watch    # serves the page, and needs Node 22.15 or later
    stet prove && stet test
    stet release        # writes the site to site/dist

## Using it

The first visit opens a made-up dig, which has one patch left for you to paint.

1. **Paste readings** from a spreadsheet or a CSV file, in millimeters or inches. Each line runs
   downstream, and the lines go clockwise from 12:00. Write `-` for a missing reading. It can be
   blank, unless the values are in a single column or separated only by spaces. Say whether the
   values are Wall thickness or Pit depth. For depths, write 0 where there's no pit.
2. **Enter your company's rules** beside the map. An interaction distance is a length, or a multiple
   of the wall such as `6t`. The starting values aren't taken from any standard. For safe pressures,
   enter the yield strength and the operating pressure too.
3. **Paint** the girth welds as Weld and the lengthwise seam as Long seam, then the corrosion and any
   doubtful readings. Auto-paint marks the thin readings, and the missing ones that aren't on a weld
   or a long seam. The arrow keys and Space paint too.
4. **Tick the groups** to sleeve. One button ticks all that don't pass. If one can't be covered, the
   page says why.
5. **Print the review sheet.** You can also download the profiles as CSV.

The browser keeps one job, and Undo lasts until a reload. Use Save job to keep a dig as a file. The
page warns before it replaces your job. A browser that crashes can lose the last minute's work.

## The rules, and how they're checked

Most of the proofs start at a job's readings, paint and settings, and stop at its groups, figures and
sleeves. They're claims about `assess`, in the terms of rules/requirements.stet, which the code doesn't
call. All the rules below share these limits:
- Only painted corrosion makes a group. Thin wall that isn't painted gets no safe pressure or sleeve of
  its own.
- It's only tested that the pasted text and the typed settings are read correctly, that each cell's
  reading is looked up in the right place, and that no job causes a panic. Random single columns check
  that each reading is put at the place that its line gives it.

"The model" below is rules/model.tests, a slow version that's compared with the code on random jobs. It
does its own merging, measuring and planning. It takes each group's box from the code, and checks that
turning the pipe changes no profile. It works out safe pressures from the code's profiles, in floats.

### Merging

Two groups merge if the gap between them is within the distance along the pipe and also within the
distance around it. Gaps are measured between whole groups, so a merged one can reach further.

**Proved** of the groups that are reported:
- Each painted cell is in exactly one group, and no other cell is in any.
- No two groups are left within the company's distances of each other, measured on the pipe, and
  either way round it.
- Nothing is joined that those distances don't force together.
- Cells that touch are in the same group, across the top seam too.

**Only tested,** against the model or by example: the groups' numbering, their counts of patches, and
that the order of painting changes nothing.

### Missing and doubtful readings

A missing reading is never taken for full thickness. A figure that one could make worse is shown
with ≤ or ≥, and a column with no trusted reading is a break in the profile. A doubtful reading
isn't relied on, but it's still reported if it's the thinnest.

**Proved** of each group's Thinnest figure, and of each column of its profile:
- It comes from all the cells in the group's box, or in that column of the box. The box is the smallest
  that holds the group, and the wall between any two of its cells that are close enough around the pipe
  to merge.
- It's the thinnest trusted reading that was really taken there, and is unknown if there's none.
- It's called exact if every one of those cells has a reading that isn't doubted, and only then.
- A doubtful reading is given beside it if that's thinner than all the trusted ones, and only then.

It's also proved that the wording of an inexact thickness or loss has its ≤ or ≥, or is "Unknown".

**Only tested:** how many readings are said to be missing or doubtful, and the warnings about them in
a group, near one, under a sleeve's end or elsewhere on the grid. The counts and the warnings about
missing readings are compared with the model.

### Pit depths

A depth becomes the wall left as it's pasted, and that's what the job keeps. So all that's proved of
the groups, figures and sleeves holds for both kinds of job. But with depths, it all takes the nominal
wall on trust. A 0 counts as a trusted reading of the full wall, even under a sleeve's end.

**Proved** of the functions that take one pasted depth, and that change the nominal wall:
- The wall left and the depth add up to the nominal wall. Every depth from 0 to the wall is accepted, a
  missing reading stays missing, and anything else is refused.
- In a job of depths, a new wall changes no cell's depth, and fills in no missing reading. It's refused
  just if it's less than a pit's depth, or would take a reading over 1,000,000, the page's limit for
  any length. A wall that's refused changes nothing.
- In a job of wall thickness, a new wall is never refused for its readings, and changes none of them.
- In either kind, it changes no paint and no other setting.

**Only tested:** that depths give the same grid, groups, figures, verdicts and sleeves as the wall
readings that they stand for, which is tried on random jobs. Which values count as missing, the line
and place in a refusal, keeping the job's kind, Undo and the sheet's words are tested by example.

### Safe pressures and verdicts

**Proved** of each group, once the job has a yield strength and an operating pressure:
- Its safe pressure is that of its weakest run, rounded down, and the run that's marked gives that
  figure. A run is a stretch of its profile that has a trusted reading in every column.
- It has no figure if it has no run or a trusted loss that shows as 80% or more, and only then.
- It Fails if it has that loss or its figure is below the operating pressure, and only then. It Passes
  if it doesn't fail and has no doubt, and only then.
- It has a doubt if its box has a missing or doubtful reading, if it's in the grid's first or last
  column, if it touches a weld or a long seam, or if the outside diameter is less than 8 times the
  nominal wall. None of those doubts is raised otherwise, and none passes on such a diameter.
- If it Passes, every cell in its box has a trusted reading. Nothing would join it if all the unsound
  cells (thin, doubtful, or missing off a long seam) were painted as corrosion, along with any one
  unread cell on a long seam.

**So a pass has limits.** Several unread seam cells could together join a group that passes, and make
it fail. So could corrosion just past the grid. The check on the diameter catches just one slip of
unit, and others can go unseen, such as depths in inches in a mm job.

It's also proved that a total is the lowest figure of the groups that go into it, and has ≤ if one of
them has a doubt. It's Unknown if one has no figure. While the grid has an unsound cell, each total
has ≤ or is Unknown, and is never None. "Tick all that don't pass" picks just the unticked groups that
don't.

**Only tested:**
- Against the model: that the formula in the proofs (`allows`, in rules/effective_area.stet) is the
  effective-area method's, that the doubt about merging isn't raised needlessly, which of several runs
  is marked, that a total with no groups is None if all the wall is sound, and the serious points for
  a verdict and for unpainted thin readings.
- On random jobs: that the yield, the operating pressure and the factor change no group, profile or
  sleeve, and when the point about the diameter is raised. Also that a group that passes keeps its
  figure when the unknown wall is filled in, and still passes after Auto-paint with the same cells and
  figure.
- By example: which groups go into each total, that its ≤ isn't needless, how a figure is written, and
  the paste dialog's warning about the diameter.

### Sleeves

**Proved** of the sleeves that are proposed:
- If a group is reported as covered, its sleeve runs at least the margin past each of its cells.
  Every other group, ticked or not, is at least the margin from every sleeve.
- Both ends of every sleeve are on the grid, and at least the weld clearance from each of these: the
  grid's ends, Weld paint, a column that's all Long seam, a blank column and an unsound cell. That's a
  cell that's thin, doubtful, or missing off a long seam, and isn't painted as corrosion.
- So all the wall that's nearer than that to an end has a trusted reading that isn't thin, unless
  it's painted as corrosion, or is a long seam with no reading.
- Every sleeve is a stock length, and they're at least the weld clearance apart.
- No layout that keeps those rules covers more of the ticked groups. So if they can all be covered,
  they are.
- A ticked group with no sleeve is reported as not covered. The reason is that it's crowded out if a
  stock sleeve could cover it alone, and only then.
- If the reason asks for a sleeve of a special length, that would cover the group, and its ends would
  keep those margins and clearances. It might not leave room for the other sleeves.
- The stretches to measure again take in every column that has an unsound cell, and no other pipe.

**Only tested,** against the model: that the layout then has the least steel and the fewest sleeves,
so that none is needless, the list of welds that the sheet measures to, and that neighboring
stretches are joined. The model also checks which of the other reasons is given, and that its length
is the shortest, whose proofs stop at the planner. No point for review is proved to be raised. The
model checks those about unsound stretches, unpainted pits, a group at the grid's end and an end on a
long seam. The clock positions in them, and centering a sleeve, are tested by example.

### Painting

**Proved** of the functions that change a job:
- Painting or erasing one kind of paint changes it in just the given cells, and changes no other kind.
  So tidying a patch can't take a weld away.
- Auto-paint picks just the unpainted readings that are thin, or are missing and not on a weld or
  a long seam.
- Ticking or unticking changes just the given cells' ticks, and painting changes none.
- Correcting a reading changes no other, and no paint, dimension or company rule.

**Only tested:** which cells a stroke or a tick takes, that erasing keeps a group's tick and changes no
reading or setting, and that a correction keeps the yield, the operating pressure and the job's kind.

### The page

Nothing about what's drawn is proved. Page tests read back the map, the tables, the profiles, the
sheet and the downloads, and try interrupted strokes, bad entries, two tabs, the largest grid and a
group that's 1,000 columns long. Random steps check that the keys for undo and redo leave four of the
settings showing the values in force.

## What the owner has settled

- **A sleeve ends only on sound wall.** A cell is *unsound* if it isn't painted as corrosion, and is
  thin, missing or painted Doubtful. Both ends stay at least the weld clearance from each column that
  has such a cell, and from each wholly blank column, but a sleeve may bridge them. Painted corrosion
  has the margin instead.
- **Unsound cells don't make groups, or join them.** Only paint does. The last point for review lists
  every stretch that has any, to measure again. That includes a weld that couldn't be read. If there
  are any, the reason that a group isn't covered names them as a possible cause.
- **An unpainted loss of 80% or more is a serious point,** whatever the threshold. As in a group, that
  goes by the loss as it's shown, and takes in doubtful readings. The point places the deepest.
- **The ends of the grid get the weld clearance too,** since a weld or a pit could lie just past
  them. A group in the first or last column, ticked or not, gets a serious point: it may run on.
- **An end may cross a lengthwise seam** that's painted Long seam. Weld paint bars an end, even on a
  cell that has both, and Long seam that fills a column all the way round counts as Weld. A
  point names each end that touches a column with Long seam, and the seam's clock position there.
- **A missing reading on a long seam isn't unsound** just for that, and Auto-paint leaves it. It's
  still missing for every figure, and is raised if it's under an end. A thin or doubtful one there
  is unsound, as anywhere else.
- **The threshold is exact.** A loss of 9.5% isn't thin at 10%, though it's shown as 10%.
- **Pasting has a limit:** a lone column of values like "9,5" is read as two, of 9 and 5. Write those
  with a decimal point.
- **A single column can't have a blank line above its last value,** whether it's pasted or from a
  file. The refusal names the first, and says to write `-`. Blank lines after the last value, or
  around a wider table, are ignored. So a column that ends in blank cells comes out short: check the
  size in the preview.
- **The keys for undo and redo never reach an older entry in another field.** Except while it's being
  typed in, a field shows the value that the verdicts were worked out from.
- **The yield strength** is 160 to 490 MPa, or 23,000 to 71,000 psi in an inch job, and the operating
  pressure is above 0. Both start blank in a new dig or an older job, and while either is, nothing is
  assessed. The safety factor is a company rule, from 1 to 5, and starts at 1.39.
- **A safe pressure** is by ASME B31G's effective-area method. It's the lowest failure pressure of any
  run of neighboring profile columns that each have a trusted reading, divided by the factor, and
  rounded down to 0.01 MPa or 1 psi. It's never higher than any run allows. Of runs that tie, the
  profile marks the shortest, and then the one upstream. A group has no figure if it has no run, or
  if its trusted loss shows as 80% or more.
- **A doubt puts ≤ on the figure.** A group has one if its box has a missing or doubtful reading, if a
  thin, missing or doubtful cell would merge with it once painted, if it reaches the first or last
  column, or if one of its cells is on or touches Weld or Long seam paint.
- **An outside diameter of less than 8 times the nominal wall** gets a warning in the paste dialog's
  preview, and one serious point that says to check both and their unit, with or without pressures.
  Every group then has a doubt, so none Passes. Nothing is refused, and no figure changes but for its ≤.
- **All the unsound cells are tried together** for the doubt about merging, since two of them can merge
  and then reach a group that neither reaches alone. So a group that Passes still does after
  Auto-paint, with the same cells and figure. Unread long seam cells are tried one at a time, on top
  of those. A pass doesn't allow for several of them all being corroded, and the sheet says so.
- **A group Fails** if its figure is below the operating pressure, or it has that 80% loss. Otherwise
  it's Unproven if it has a doubt, and else it Passes. Within that limit on the seam, none passes if a
  missing or doubtful reading could make it fail. One that doesn't pass and has no sleeve gets a
  serious point.
- **A verdict changes no group, profile or sleeve.** Only the button ticks by verdict, and it unticks
  none.
- **The totals** are the lowest safe pressure of all the groups, and of those that no sleeve covers.
  Each has ≤ if one of its groups has a doubt, or the grid has an unsound cell. It's Unknown if one of
  them has no figure. If it has no groups, it's Unknown if the grid has an unsound cell, and else None.
- **The point about unpainted thin readings is serious** if the job has its pressures and one of those
  readings is under no sleeve. It then adds that they have no safe pressure until they're painted.
- **A pit depth stands for the nominal wall less that depth.** So 0 is no loss, and a depth equal to
  the wall is a hole. One that's negative or deeper than the wall is refused, with its line and place.
  From there the page works on the wall left, in a correction and the CSV too. Depths give the same
  groups, figures, verdicts and sleeves as the wall readings that they stand for.
- **On a sheet of depths, an empty cell is missing,** and only 0 is no loss. The paste dialog says so.
  A sheet that's empty between its pits needs its zeros filled in first. Until then, Auto-paint marks
  all that wall as corrosion.
- **A job remembers which kind of readings it has,** and the paste dialog starts at that. New readings
  for the same dig may be of either kind. Older jobs and the example are wall thickness.
- **In a job of depths, changing the nominal wall changes no pit's depth,** so the wall left moves with
  it, in one Undo step. A wall that's less than the deepest pit is refused.
- **A job of depths says so** in the sheet's basis. One point, which isn't serious, says that the
  thickness wasn't measured, and should be checked at each sleeve's ends before welding.

## Where the brief was silent

- Gaps run from cell edge to cell edge, and one that equals the distance merges. Around the pipe,
  they're measured on its outside diameter. The circumference is rounded down and a multiple of the
  wall up, by a thousandth or two at most, so a borderline gap merges.
- The rows are evenly spaced and go all the way round. A grid can have up to 360 rows, 1,000 columns
  and 40,000 readings. A line with too few values is refused, and not padded. So is a table that's
  lined up with spaces, if one gap is wide enough to be a blank. A blank at either end of each of its
  lines can't be seen, so check the size in the preview.
- In a single column, a blank line above a skipped heading is refused too, since it could be the
  heading's own cell. A column with a label on each line counts as a wider table.
- A thickness of 0 is a hole, and not a missing reading. Past the third decimal, a thickness is rounded
  down and a depth up, so neither adds wall. A loss is rounded up to a whole percent.
- The deepest pit, which limits the nominal wall, may be unpainted or doubtful. In a job of depths, a
  cell can still be corrected to more than the nominal wall, and stays that much above it.
- A profile includes the unpainted metal in its group's box. Around the pipe, the box leaves out
  the widest gap between the group's rows, unless the group joins up across that gap too.
- A sleeve may bridge a weld, and the sheet says when one does.
- A job from before there was Long seam paint opens with none. If its seam was painted as Weld, that
  bars every end until it's erased.
- A group stays ticked as it grows or merges, and so does all that's left of it after erasing. If a
  shorter distance splits it, a part that had joined since it was ticked is unticked again.
- With the cursor in a field, the keys for undo and redo do nothing, since the browser's own Undo is
  turned off. Leave the field first, or use the page's Undo button.
- A job has one unit. A new dig keeps the company's rules, unless it's in the other unit. That goes for
  the safety factor too. New readings for the same dig keep the yield and the operating pressure.
- A cell would merge with a group even if it first joins another, which then reaches that one.
- Runs tie if their pressures are equal before rounding, to twelve digits.
- Until a job is assessed, the groups' table has no columns for the safe pressure and the verdict.
- In psi, a comma may separate thousands, as in 52,000.

## The code

In site/src, rules/ has the plain functions and their claims, drawing/ makes SVG paths, state/ has
the vars, and views/ has the markup. Start at rules/assessment.stet. Lemmas are in rules/proofs/.

The page uses Stet's look, data_table, undo, uploads, icons, dialog, toasts, tabs, menus, tooltips
and shortcuts. These might have fitted, and were left:
- **zoomable's frame** pans on a drag and on the arrow keys, which here paint. Only its buttons are
  used, and the zoomed map scrolls.
- **data_table's grid** edits records with named fields. The readings are a matrix to paint on.
- **panes** fill a parent of fixed height. This page scrolls as one, and its settings need no resizing.

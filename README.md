# Pipe Corrosion Patch Map

A web page that takes a grid of wall readings from a pipeline dig to a sheet for engineering review.
It merges painted corrosion into groups, plots their depth profiles and lays stock sleeves over
them. It doesn't assess remaining strength, or approve a repair.

It has no server, and is written in Stet. Stet's pages are experimental, and this one has been tried
only in Chromium.

    stet run --watch    # serves the page, and needs Node 22.15 or later
    stet prove && stet test
    stet release        # writes the site to site/dist

## Using it

The first visit opens a made-up dig, which has one patch left for you to paint.

1. **Paste readings** from a spreadsheet or a CSV file, in millimeters or inches. Each line runs
   downstream, and the lines go clockwise from 12:00. Leave a missing reading blank, or write `-`.
2. **Enter your company's rules** beside the map. An interaction distance is a length, or a multiple
   of the wall such as `6t`. The starting values aren't taken from any standard.
3. **Paint** the welds, then the corrosion and any doubtful readings. Auto-paint marks the thin
   readings, and the missing ones that aren't on a weld. The arrow keys and Space paint too.
4. **Tick the groups** to sleeve. If one can't be covered, the page says why.
5. **Print the review sheet.** You can also download the profiles as CSV.

The browser keeps one job, and Undo lasts until a reload. Use Save job to keep a dig as a file.

## The rules, and how they're checked

### Merging

Two groups merge if the gap between them is within the distance along the pipe and also within the
distance around it. Gaps are measured between whole groups, so a merged one can reach further.

**Proved** of the merge:
- It stops only when no two groups qualify, and joins nothing that the rule doesn't force.
- Each painted cell is in exactly one group.
- Cells that touch across the top seam are in the same group.

**Only tested:** that "qualify" measures the gaps rightly, which is compared with a slow model while
the seam is moved round, and that the merge is given the company's distances.

### Missing and doubtful readings

A missing reading is never taken for full thickness. A figure that one could make worse is shown
with ≤ or ≥, and a column with no trusted reading is a break in the profile. A doubtful reading
isn't relied on, but it's still reported if it's the thinnest.

**Proved:**
- A thickness is called exact only if every cell behind it has a reading that isn't doubted.
- The thickness that's given is the thinnest trusted reading that was really taken in those cells.
- A group's box holds all of its cells. In each column of the box, the profile reports a figure at
  least as thin as every reading, and isn't exact if one is missing.

**Only tested:** reading the pasted text, Auto-paint, and the warnings about missing readings near a
group, under a sleeve's end or elsewhere on the grid.

### Sleeves

The planner isn't proved. Each sleeve that it proposes is checked on every call, and one that failed
would be left out, with its groups reported as not covered.

**Proved** of the sleeves that pass that check:
- If a group is reported as covered, its sleeve runs at least the margin past each of its cells.
- Both ends of every sleeve are at least the weld clearance from every cell that's painted as weld.
- Every sleeve is a stock length, and they're at least the weld clearance apart.
- No sleeve ends outside the stretch of pipe that the check is given, or within the margin of a
  group that it's given. That it's given the grid's extent and every group is only tested.

**Only tested:** that a sleeve is found whenever one fits, and that the layout covers the most
selected groups, with the least steel and then the fewest sleeves. That's compared with an
exhaustive search on small pipes. The reasons for not covering a group are only tested too.

### The page

Nothing about what's drawn is proved. Page tests read back the map, the tables, the profiles, the
sheet and the downloads, and try interrupted strokes, bad entries, two tabs and the largest grid.

## Where the brief was silent

The first two are questions for the owner.

- **Should a sleeve's end be allowed to cross a lengthwise seam weld?** Here any weld paint bars its
  whole column, so painting such a seam from end to end rules out every sleeve.
- **Should missing readings bar a sleeve's end, or join two groups?** Here they do neither unless
  they're painted as corrosion, and are raised as points for review.
- Gaps run from cell edge to cell edge, and one that equals the distance merges. Around the pipe,
  they're measured on its outside diameter.
- The rows are evenly spaced and go all the way round. A grid can have up to 360 rows, 1,000 columns
  and 40,000 readings. A line with too few values is refused, and not padded.
- A reading of 0 is a hole, and not a missing reading. Digits past the third decimal are dropped,
  and a loss is rounded up to a whole percent.
- A profile includes the unpainted metal in its group's box.
- A sleeve may bridge a weld, and the sheet says when one does.
- A group stays selected as it grows or merges.
- A job has one unit. A new dig keeps the company's rules, unless it's in the other unit.

## The code

In site/src, rules/ has the plain functions and their claims, drawing/ makes SVG paths, state/ has
the vars, and views/ has the markup. Start at rules/assessment.stet.

The page uses Stet's look, data_table, undo, uploads, icons, dialog, toasts, tabs, menus, tooltips
and shortcuts. These might have fitted, and were left:
- **zoomable's frame** pans on a drag and on the arrow keys, which here paint. Only its buttons are
  used, and the zoomed map scrolls.
- **data_table's grid** edits records with named fields. The readings are a matrix to paint on.
- **panes** fill a parent of fixed height. This page scrolls as one, and its settings need no resizing.

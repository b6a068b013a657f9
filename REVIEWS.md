# Reviews

## 2027-01-08, of 7ef4954

I found no wrong group, figure, verdict or sleeve. There are two small bugs, and both refuse good
readings. The gaps listed after them matter more.

### What I tried

All of it was on the built page, in Chromium.
- 779 random jobs, in both units, against a model that I wrote from README.md. About half were pasted
  as depths, and then given a new wall. The groups, thinnest readings, safe pressures, verdicts and
  sleeve ends all agreed, as did the number of groups covered and the steel used.
- Entries ended by a click on the map, by Undo and by a reload. Ctrl+Z in the paste dialog. The same
  job file twice, one cut short, two tabs, and storage that's full or damaged.
- Odd headings and encodings, painting at full zoom, the table's pages, and the sheet's print layout.
- Five grids of 36,000 to 40,000 cells. No change took over 2 s, and a sheet of 1,558 groups took 8 s.

### Bugs

1. **A CSV file as Excel on Windows saves it is refused if it has a ° in it.**
   - Input: Choose a file, in Windows-1252, with a heading line and four lines of 40 depths that are
     labeled `0°`, `90°`, `180°` and `270°`.
   - Right answer: 40 along × 4 around, once the heading and labels are skipped. README.md offers CSV
     files, and the same text in UTF-8 gives that. At the least, the advice should be some that works.
   - It did: "That file isn't plain text. Save it as CSV." The file is one already.
2. **A heading that's skipped still changes how the readings are split.**
   - Input: Wall thickness, Skip a heading line, and the lines `Dig 42, line 7`, `9.5 9.4 9.3` and
     `9.5 4 9.5`.
   - Right answer: 3 along × 2 around, as with the heading `Dig 42`. A skipped line isn't data.
   - It did: "Line 2, value 1: “9.5 9.4 9.3” isn't a thickness. Write - if it's missing." The heading
     `Dig 42; line 7` does the same to values between commas. With only two whole numbers on each line
     there's no refusal: `A; B`, `9,8` and `9,4` are read as one column, and not two.

### For the owner to decide

Each of these keeps the rules as they're written, and could still hurt a user. The pipe is TICKET.md's,
with its settings: 400 mm across, a 10 mm wall, 40 columns of 50 mm, and 10 MPa. Columns and rows count
from 1.

1. **Unpainted corrosion that would fail gets no serious point, short of an 80% loss.** Take the
   ticket's case 2 with G1 ticked, and five unpainted readings of 2.1 mm in row 1, columns 26 to 30.
   "Lowest that no sleeve covers" is None, and no point is serious, though plain ones name the thin
   readings. Once they're painted, that total is 4.31 MPa. Should None carry a warning here?
2. **A group can pass beside an unpainted patch that would merge with it,** since thin cells are tried
   one at a time. On 12 rows, paint one 5 mm cell at column 11, row 7. Leave 3 mm unpainted along row 4,
   columns 11 to 15, and down column 15 to row 7. G1 Passes at 13.36 MPa, with no ≤ and no serious point.
   After Auto-paint it Fails at 5.93 MPa. The sheet says that "unpainted wall that could merge with it"
   makes a group unproven. The same limit is settled for an unread seam, where I saw 13.36 become
   ≤ 5.71 MPa once it was read. The sheet gives neither limit.
3. **A diameter in the wrong unit turns Fails into Passes.** In the ticket's case 3, with the 8 mm wall,
   enter 16 (inches) for the 400 mm. That pipe has no bore, but G1 goes from Fails at 7.39 MPa to Passes
   at 140.92 MPa, and nothing is raised. Should the wall be checked against the diameter?
4. **A group passes within the interaction distance of pipe that wasn't measured.** Move case 2's five
   readings to columns 2 to 6. That's 50 mm from the grid's end, and the distance is 60 mm. G1 Passes
   with no point at all, though a missing reading that near would make it Unproven.
5. **Blanks at the ends of lines that are lined up with spaces shift the readings,** as README.md warns.
   That's how a printed sheet of pit depths looks: the ticket's, with blanks for its zeros, is accepted
   as 5 along × 1 around, 0 missing. Its pit then starts at 0 mm, and goes all the way round.
6. **A sheet of depths with empty cells also gets a false alarm.** Besides README.md's open question,
   the ticket's dig with empty cells for zeros says "The median reading is 6 mm, but the nominal wall is
   10 mm. Check the wall and the unit." Both are right, and changing that wall would move every reading.
7. **Undo doesn't always last until a reload,** though README.md says so. It keeps 100 steps, and a
   change in another tab empties it. So after Open the example and 100 changes, the job that it
   replaced couldn't be brought back.
8. **A thinner nominal wall can untick corrosion,** since 6t shrinks with it. Tick a pit, paint another
   two columns on, which joins it, and change the wall from 10 to 8. The second pit is now Not selected.
   Until the job has its pressures, no point says so.

## 2027-01-08, of a1a83d2

A second look, where the review above didn't go. The code is the same, so its findings stand. There
are four more bugs. The first puts a sleeve in the wrong place with no warning, though only for a paste
of one column.

### What I tried

All of it was on the built page, in Chromium.
- About 2,500 random steps with the real pointer and keys: strokes of each shape and paint, erasing,
  ticks, settings, corrections, new readings, Undo and Redo. Each stroke took the cells that I expected,
  and each Undo and Redo gave the right job. At every third step the map, tables and points matched
  those of a freshly loaded tab.
- Ctrl+Z and Ctrl+P in a field, painting by touch and by keys, Back after a change in another tab, job
  files that lack the newer fields, and settings at their limits. Nothing panicked.
- Pastes of one column or one line, depths in the wrong unit, a moved grid for the same dig, and the
  print layout of long digs.
- Six grids of about 40,000 cells that were built to be slow, with up to 10,000 groups, 360 rows or 20
  stock lengths. No step took over 8 s. Two wide groups on 360 rows were the worst, at 4 s for a tick
  and 8 s to erase. A file of a million readings took 8 s to refuse, and 6 s more for an entry in the
  dialog.

### Bugs

The pipe and settings are TICKET.md's, unless others are given. Columns and rows count from 1.

1. **Blank cells at the top of a single column are dropped, so every position is wrong.**
   - Input: one spreadsheet column of 40 wall readings, pasted or as a CSV file, with "My lines run
     around the pipe". Cells 1 to 6 are blank, 17 to 21 are 8.5, 6, 5, 6, 8.5, and the rest are 10. The
     stock is 450 mm. Press Auto-paint, and tick the pit.
   - Right answer: 40 along × 1 around, 6 missing, with the pit at 800 to 1050 mm and its sleeve at 700
     to 1150 mm, as it gives with `-` for the blanks. The dialog says that in a spreadsheet or a CSV file
     a missing reading can be blank. A refusal would do too, as it gives for a blank further down.
   - It did: "34 along × 1 around, 0 missing", with the pit at 500 to 750 mm and S1 at 400 to 850 mm. That
     sleeve ends on the real pit, and leaves 200 mm of it bare. No point mentions a missing reading.
     README.md's warning about unseen blanks is only for tables that are lined up with spaces.
2. **With the cursor in any setting, Ctrl+Z takes back an earlier setting, and not the last change.**
   - Input: in case 1's job, enter an operating pressure of 12, so that G1 Fails. Paint a stroke of
     corrosion elsewhere. Click in Margin, type nothing, and press Ctrl+Z. Then open Review sheet.
   - Right answer: the stroke is undone, or nothing is. Either way the pressure is 12 and G1 Fails.
   - It did: the stroke stayed, and the cursor jumped to Operating pressure, which went back to 10.
     The table still said Fails at 10.98 MPa, beside that 10. The sheet then gave 10 MPa, and Passes.
3. **On the sheet's map of a long dig, a passing group's label can hide a failing one's.**
   - Input: depths in 12 rows of 120 columns, which is 6 m. They're 0, except in row 7: 7 in columns 21
     to 25, 8.5 in column 61, and 2 in column 64. The stock is 300, 450, 600 and 900 mm. Press
     Auto-paint and Tick all that don't pass, and lay the sheet out for printing, 720 px wide.
   - Right answer: "G2 fails" can be read by the 85% pit. Paper can't be zoomed.
   - It did: G3's label lies over it, so the two read "G G3 s". G2's outline covers its color too, and
     the sleeves' labels are cut off in mid-number. The tables are right.
4. **The first click on "Tick all that don't pass" is lost after typing a first operating pressure.**
   - Input: in case 1's job with the operating pressure blank, type 12 there, and go straight to the
     button with the mouse.
   - Right answer: G1 is ticked, as it is when the 12 replaces a 10.
   - It did: the 12 was taken and G1 Fails, but it stayed Not selected.

### For the owner to decide

As above, each keeps the rules as they're written, and could still hurt a user.

1. **Depths in inches in a mm job show a clean pipe.** Give the ticket's pit as 0.1, 0.25, 0.3, 0.25,
   0.1. There's no warning, no group and no point about thin wall. In mm, that pit is a 77% loss and
   Fails at 7.32 MPa. The check on the median catches this slip for wall readings, but most depths are 0
   in any unit. Should a job of depths with nothing thin in it get a warning?
2. **A group with a girth weld through its middle can Pass.** Use 12 rows of 10 mm columns, with depths
   of 5 in row 7 at columns 46 to 48 and 54 to 56, and a ring of Weld at column 51. They make one group,
   450 to 560 mm, which Passes at 13.34 MPa with no ≤ and no point about the weld. Only a painted cell
   that touches a weld raises that doubt, but the sheet says just that "a weld" does. Should one in the
   group's box count?
3. **Ticking a group that passes can take the sleeve off one that fails.** In line 3, put depths of 2 at
   values 5 and 6, and 7.5 at values 9 to 13, with a stock of 300 and 450 mm. Ticked alone, G2 (Fails,
   5.04 MPa) gets a sleeve. Tick G1 (Passes) too, and G1 gets the only one, since that's less steel. Serious
   points do say that G2 isn't covered. Should the weaker group win when only one can be?
4. **"It's the same dig" keeps the paint by column, even if the grid's start has moved.** In case 1's job,
   paint a weld at 1000 to 1050 mm and tick G1. Paste the same pit on a grid of the same size that starts
   at -200 mm. The weld is now shown at 800 to 850 mm, G1 at 200 to 450 mm, and S1 at -50 to 700 mm. Plain
   points name the unpainted pit, but nothing says that the weld has moved, so a sleeve could end on the
   real one. That's right if the old start was a slip. Should the dialog ask?
5. **An operating pressure of 1.000 psi is taken as 1 psi,** where 1,000 is a thousand. A group at 816 psi
   goes from Fails to Passes, and only the field, which now shows 1, gives it away. Should a point before
   three digits be refused in psi?

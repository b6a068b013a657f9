# Reviews

## 2027-01-08, of 7ef4954

I found no wrong group, figure, verdict or sleeve. There are two small bugs, and both refuse good
readings. The gaps listed after them matter more.

### What I tried

All of it was on the built page, in Chromium.
- 779 random jobs, in both units, against a model that I wrote from README.md. About half were pasted
  as depths, and then given a new wall. The groups, thinnest readings, safe pressures, verdicts and
  sleeve ends all agreed, as did the number of groups covered and the steel used.
- Entries ended by a click on the map, by Undo and by a reload. Ctrl+Z in the paste dialog. The same
  job file twice, one cut short, two tabs, and storage that's full or damaged.
- Odd headings and encodings, painting at full zoom, the table's pages, and the sheet's print layout.
- Five grids of 36,000 to 40,000 cells. No change took over 2 s, and a sheet of 1,558 groups took 8 s.

### Bugs

1. **A CSV file as Excel on Windows saves it is refused if it has a ° in it.**
   - Input: Choose a file, in Windows-1252, with a heading line and four lines of 40 depths that are
     labeled `0°`, `90°`, `180°` and `270°`.
   - Right answer: 40 along × 4 around, once the heading and labels are skipped. README.md offers CSV
     files, and the same text in UTF-8 gives that. At the least, the advice should be some that works.
   - It did: "That file isn't plain text. Save it as CSV." The file is one already.
2. **A heading that's skipped still changes how the readings are split.**
   - Input: Wall thickness, Skip a heading line, and the lines `Dig 42, line 7`, `9.5 9.4 9.3` and
     `9.5 4 9.5`.
   - Right answer: 3 along × 2 around, as with the heading `Dig 42`. A skipped line isn't data.
   - It did: "Line 2, value 1: “9.5 9.4 9.3” isn't a thickness. Write - if it's missing." The heading
     `Dig 42; line 7` does the same to values between commas. With only two whole numbers on each line
     there's no refusal: `A; B`, `9,8` and `9,4` are read as one column, and not two.

### For the owner to decide

Each of these keeps the rules as they're written, and could still hurt a user. The pipe is TICKET.md's,
with its settings: 400 mm across, a 10 mm wall, 40 columns of 50 mm, and 10 MPa. Columns and rows count
from 1.

1. **Unpainted corrosion that would fail gets no serious point, short of an 80% loss.** Take the
   ticket's case 2 with G1 ticked, and five unpainted readings of 2.1 mm in row 1, columns 26 to 30.
   "Lowest that no sleeve covers" is None, and no point is serious, though plain ones name the thin
   readings. Once they're painted, that total is 4.31 MPa. Should None carry a warning here?
2. **A group can pass beside an unpainted patch that would merge with it,** since thin cells are tried
   one at a time. On 12 rows, paint one 5 mm cell at column 11, row 7. Leave 3 mm unpainted along row 4,
   columns 11 to 15, and down column 15 to row 7. G1 Passes at 13.36 MPa, with no ≤ and no serious point.
   After Auto-paint it Fails at 5.93 MPa. The sheet says that "unpainted wall that could merge with it"
   makes a group unproven. The same limit is settled for an unread seam, where I saw 13.36 become
   ≤ 5.71 MPa once it was read. The sheet gives neither limit.
3. **A diameter in the wrong unit turns Fails into Passes.** In the ticket's case 3, with the 8 mm wall,
   enter 16 (inches) for the 400 mm. That pipe has no bore, but G1 goes from Fails at 7.39 MPa to Passes
   at 140.92 MPa, and nothing is raised. Should the wall be checked against the diameter?
4. **A group passes within the interaction distance of pipe that wasn't measured.** Move case 2's five
   readings to columns 2 to 6. That's 50 mm from the grid's end, and the distance is 60 mm. G1 Passes
   with no point at all, though a missing reading that near would make it Unproven.
5. **Blanks at the ends of lines that are lined up with spaces shift the readings,** as README.md warns.
   That's how a printed sheet of pit depths looks: the ticket's, with blanks for its zeros, is accepted
   as 5 along × 1 around, 0 missing. Its pit then starts at 0 mm, and goes all the way round.
6. **A sheet of depths with empty cells also gets a false alarm.** Besides README.md's open question,
   the ticket's dig with empty cells for zeros says "The median reading is 6 mm, but the nominal wall is
   10 mm. Check the wall and the unit." Both are right, and changing that wall would move every reading.
7. **Undo doesn't always last until a reload,** though README.md says so. It keeps 100 steps, and a
   change in another tab empties it. So after Open the example and 100 changes, the job that it
   replaced couldn't be brought back.
8. **A thinner nominal wall can untick corrosion,** since 6t shrinks with it. Tick a pit, paint another
   two columns on, which joins it, and change the wall from 10 to 8. The second pit is now Not selected.
   Until the job has its pressures, no point says so.

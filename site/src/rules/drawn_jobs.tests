// Small jobs for tests, drawn as text.
import ./grid { Cell }
import ./job { Company, Job, Marks }
import ./pasting
import ./pipe { Pipe }

// Each word is a reading in mm, followed by a letter for each of its marks: c for corrosion, w for
// a weld, d for doubtful and s for selected. The wall is 10 mm, and each column is 50 mm long.
// With four rows, each is 78.5 mm wide, so 6t reaches across one column and no rows.
pub fn drawn(picture: Str) -> Job {
  var marks = Marks {}
  for row, line in picture.lines() {
    for column, word in line.words().list() {
      cell = Cell { column, row }
      if word.has('c') { marks.corrosion.add(cell) }
      if word.has('w') { marks.weld.add(cell) }
      if word.has('d') { marks.doubtful.add(cell) }
      if word.has('s') { marks.selected.add(cell) }
    }
  }

  tabbed = picture.lines().map(line => line.words().list().join("\t")).join("\n")
  readings = tabbed.replace("c", "").replace("w", "").replace("d", "").replace("s", "")
  Job {
    pipe: Pipe { unit: :millimeters, diameter: 100_000, wall: 10_000, pitch: 50_000 },
    grid: Frozen.of(pasting.read(readings)),
    marks,
    company: Company.starting(:millimeters),
  }
}

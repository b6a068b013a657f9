// Small jobs for tests, drawn as text.
import ./grid { Cell }
import ./job { Company, Job, Marks }
import ./pasting
import ./pipe { Pipe }

// Each word is a reading in mm, followed by a letter for each of its marks: c for corrosion, w for
// a weld, l for a long seam, d for doubtful and s for selected. The wall is 10 mm, and each column
// is 50 mm long. With four rows, each is 78.5 mm wide, so 6t reaches across one column and no rows.
pub fn drawn(picture: Str) -> Job {
  var marks = Marks {}
  for row, line in picture.lines() {
    for column, word in line.words().list() {
      cell = Cell { column, row }
      if word.has('c') { marks.corrosion.add(cell) }
      if word.has('w') { marks.weld.add(cell) }
      if word.has('l') { marks.long_seam.add(cell) }
      if word.has('d') { marks.doubtful.add(cell) }
      if word.has('s') { marks.selected.add(cell) }
    }
  }

  tabbed = picture.lines().map(line => line.words().list().join("\t")).join("\n")
  readings =
    tabbed.replace("c", "").replace("w", "").replace("l", "").replace("d", "").replace("s", "")
  Job {
    pipe: Pipe { unit: :millimeters, diameter: 100_000, wall: 10_000, pitch: 50_000 },
    grid: Frozen.of(pasting.read(readings)),
    marks,
    company: Company.starting(:millimeters),
  }
}

// Sound pipe from 0 to 1000 mm in four rows, with one ticked pit at 6:00 and only 280 mm sleeves.
// Left alone, the pit is at 500 to 550 mm, and its sleeve runs from 385 to 665 mm. Each change is a
// column, a row and the word to draw there.
pub fn one_pit(changes: [(Int, Int, Text)] = [], pit_column: Int = 10) -> Job {
  var words = List.filled(4, List.filled(20, Text("10")))
  words[2][pit_column] = "5cs"
  for (column, row, word) in changes { words[row][column] = word }
  var job = drawn(words.map(line => line.join(" ")).join("\n"))
  job.pipe.diameter = 323_900
  job.company.sleeves.stock = [280_000]
  job
}

// A 400 mm pipe from 0 to 2000 mm, with a yield of 359 MPa, that runs at 10 MPa. Each line is a
// column, a row and the words to draw downstream from there.
pub fn in_service(lines: [(Int, Int, Text)], rows: Size = 4) -> Job {
  var words = List.filled(rows, List.filled(40, Text("10")))
  for (first, row, line) in lines {
    for step, word in line.words().list() { words[row][first + step] = word }
  }

  var job = drawn(words.map(line => line.join(" ")).join("\n"))
  job.pipe.diameter = 400_000
  job.company.sleeves.stock = [300_000, 750_000]
  (job.yield_strength, job.operating_pressure) = (359_000, 10_000)
  job
}

pub const bowl = "8.5c 6c 5c 6c 8.5c"

// The same with one group, at 6:00 from 400 to 650 mm, and then these lines.
pub fn one_bowl(lines: [(Int, Int, Text)] = []) -> Job { in_service([(8, 2, Text(bowl))] + lines) }

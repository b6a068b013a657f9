// Small jobs for tests, drawn as text.
import ./grid { Cell }
import ./job { Company, Job, Marks }
import ./pasting
import ./pipe { Pipe }

// Each word is a reading in mm, followed by a letter for each of its marks: c for corrosion, w for
// a weld, l for a long seam, d for doubtful and s for selected. The wall is 10 mm, and each column
// is 50 mm long. With four rows, each is 78.5 mm wide, so 6t reaches across one column and no rows.
pub fn drawn(picture: Str) -> Job {
  var marks = Marks {}
  for row, line in picture.lines() {
    for column, word in line.words().list() {
      cell = Cell { column, row }
      if word.has('c') { marks.corrosion.add(cell) }
      if word.has('w') { marks.weld.add(cell) }
      if word.has('l') { marks.long_seam.add(cell) }
      if word.has('d') { marks.doubtful.add(cell) }
      if word.has('s') { marks.selected.add(cell) }
    }
  }

  tabbed = picture.lines().map(line => line.words().list().join("\t")).join("\n")
  readings =
    tabbed.replace("c", "").replace("w", "").replace("l", "").replace("d", "").replace("s", "")
  Job {
    pipe: Pipe { unit: :millimeters, diameter: 100_000, wall: 10_000, pitch: 50_000 },
    grid: Frozen.of(pasting.read(readings)),
    marks,
    company: Company.starting(:millimeters),
  }
}

// A pipe whose readings are all 10, but for these lines. Each is a column, a row and the words to
// draw downstream from there. A later line is drawn over an earlier one.
fn on_sound_pipe(lines: [(Int, Int, Text)], columns: Size, rows: Size) -> Job {
  var words = List.filled(rows, List.filled(columns, Text("10")))
  for (first, row, line) in lines {
    for step, word in line.words().list() { words[row][first + step] = word }
  }

  drawn(words.map(line => line.join(" ")).join("\n"))
}

// Sound pipe from 0 to 1000 mm, with one ticked pit at 6:00, then these lines, and only 280 mm
// sleeves. Left alone, the pit is at 500 to 550 mm, and its sleeve runs from 385 to 665 mm.
pub fn one_pit(lines: [(Int, Int, Text)] = [], pit_column: Int = 10) -> Job {
  var job = on_sound_pipe([(pit_column, 2, Text("5cs"))] + lines, 20, 4)
  job.pipe.diameter = 323_900
  job.company.sleeves.stock = [280_000]
  job
}

// Sound 400 mm pipe from 0 to 2000 mm, with these lines. Its yield is 359 MPa, and it runs at 10.
pub fn in_service(lines: [(Int, Int, Text)], rows: Size = 4) -> Job {
  var job = on_sound_pipe(lines, 40, rows)
  job.pipe.diameter = 400_000
  job.company.sleeves.stock = [300_000, 750_000]
  (job.yield_strength, job.operating_pressure) = (359_000, 10_000)
  job
}

// The lines that draw one word all the way round a column of four rows.
pub fn ring(column: Int, word: Text) -> List<(Int, Int, Text)> {
  List.filled_by(4, row => (column, Int(row), word))
}

pub const bowl = "8.5c 6c 5c 6c 8.5c"

// The pipe in service with one group, at 6:00 from 400 to 650 mm, and then these lines.
pub fn one_bowl(lines: [(Int, Int, Text)] = []) -> Job { in_service([(8, 2, Text(bowl))] + lines) }

// G1 crosses the top seam and lacks a reading. G2 has a doubtful pit, and is beside a weld. G3 has
// no reading at all. The grid runs from 1000 to 2200 mm.
pub fn three_groups() -> Job {
  var job = drawn("""
    10 10 10 7cs 6cs 10 10  10 10 10 10 10 10   10  10w 10 10 10 10 10 10 10 10 10
    10 10 10 10  10  10 10  10 10 10 10 10 3cds 8cs 10w 10 10 10 10 10 10 10 10 10
    10 10 10 10  10  10 10  10 10 10 10 10 5cs  10  10w 10 10 10 10 10 10 -c 10 10
    10 10 10 10  -   10 8cs 10 10 10 10 10 10   10  10w 10 10 10 10 10 10 10 10 10
    """)
  job.pipe.origin = 1_000_000
  job
}

// At 11 MPa, a deep pit passes, a long and shallow one fails, and the third lacks a reading.
pub fn three_verdicts() -> Job {
  var job = in_service([(3, 2, "3c"), (10, 2, "6.5c ".repeat(12)), (32, 2, "7c -c 7c")])
  job.operating_pressure = 11_000
  job
}

// A 24 in pipe with a yield of 52,000 psi, that runs at 1,000 psi.
pub fn inch_job() -> Job {
  sound = "0.375 ".repeat(9) + "\n"
  var job = drawn("{sound}{sound}0.375 0.375 0.375 0.3c 0.2c 0.25c 0.375 0.375 0.375\n{sound}")
  job.pipe = Pipe { unit: :inches, diameter: 24_000, wall: 375, pitch: 2000 }
  job.company = Company.starting(:inches)
  (job.yield_strength, job.operating_pressure) = (52_000_000, 1_000_000)
  job
}

// `one_pit` with its whole 3:00 row missing and painted as long seam, and then these lines.
pub fn unread_long_seam(lines: [(Int, Int, Text)] = []) -> Job {
  one_pit([(0, 1, "-l ".repeat(20))] + lines)
}

// The bowl's grid as it's pasted: four lines of 40 values, with these five from the ninth value of
// the third.
pub fn bowl_sheet(five: Str, elsewhere: Str) -> Text {
  var lines = List.filled(4, List.filled(40, Text(elsewhere)))
  for step, value in five.words().list() { lines[2][8 + step] = value }
  lines.map(line => line.join("\t")).join("\n")
}

pub fn bowl_depths(deepest: Str = "5") -> Text { bowl_sheet("1.5 4 {deepest} 4 1.5", "0") }
pub fn bowl_thicknesses() -> Text { bowl_sheet("8.5 6 5 6 8.5", "10") }

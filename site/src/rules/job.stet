// All that's known about one dig. It's the value that's saved, and that Undo brings back.
import json { Json }
import ./grid { Cell, Grid }
import ./groups
import ./lengths { Length, PositiveLength, Unit }
import ./pipe { Pipe }
import ./pressures { Factor, Pressure }
import ./requirements
import ./sleeves { SleeveRules }
import ./spacing { Spacing }

pub type Threshold = Int where 1 <= it <= 99
pub type Layer = corrosion | weld | long_seam | doubtful

// A cell can be in several layers at once. A group is selected if any of its cells is, so the
// choice follows it as it grows, merges and is renumbered.
pub data Marks is Json {
  corrosion: Set<Cell> = Set(),
  weld: Set<Cell> = Set(),
  long_seam: Set<Cell> = Set(),
  doubtful: Set<Cell> = Set(),
  selected: Set<Cell> = Set(),
}

fn Marks.fit(self, grid: Grid) -> Bool {
  @corrosion.all(cell => grid.has(cell))
    and @weld.all(cell => grid.has(cell))
    and @long_seam.all(cell => grid.has(cell))
    and @doubtful.all(cell => grid.has(cell))
}

pub spec fn is_painted(cell: Cell, layer: Layer, marks: Marks) -> Bool {
  match layer {
    :corrosion => marks.corrosion.has(cell)
    :weld => marks.weld.has(cell)
    :long_seam => marks.long_seam.has(cell)
    :doubtful => marks.doubtful.has(cell)
  }
}

pub fn Marks.paint(edit self, layer: Layer, cells: [Cell]) {
  claim every cell: Cell {
    every kind: Layer {
      is_painted(cell, kind, self)
        == (is_painted(cell, kind, old self) or (kind == layer and cells.has(cell)))
    }
  }

  claim @selected == old @selected

  match layer {
    :corrosion => @corrosion.extend(cells)
    :weld => @weld.extend(cells)
    :long_seam => @long_seam.extend(cells)
    :doubtful => @doubtful.extend(cells)
  }
}

pub fn Marks.select(edit self, cells: [Cell], is_selected: Bool) {
  claim every cell: Cell {
    @selected.has(cell) == if cells.has(cell) { is_selected } else { (old @selected).has(cell) }
  }

  claim identical(self, Marks { ..old self, selected: @selected })

  if is_selected { @selected.extend(cells) } else { @selected.remove_all(Set.of(cells)) }
}

// `threshold` is the wall loss, in percent, from which a reading ought to be painted.
pub data Company is Json {
  threshold: Threshold,
  spacing: Spacing,
  sleeves: SleeveRules,
  safety_factor: Factor = 1390,
}

// These are only somewhere to start, and aren't taken from any standard.
pub fn Company.starting(unit: Unit) -> Company {
  sleeves = match unit {
    :millimeters => SleeveRules {
      margin: 50_000,
      clearance: 50_000,
      stock: [300_000, 450_000, 600_000, 900_000],
    }
    :inches => SleeveRules {
      margin: 2000,
      clearance: 2000,
      stock: [12_000, 18_000, 24_000, 36_000],
    }
  }

  Company { threshold: 10, spacing: Spacing { along: :walls(6000), around: :walls(6000) }, sleeves }
}

pub data Details is Json {
  title: Text = "",
  reference: Text = "",
  author: Text = "",
  notes: Text = "",
}

pub fn Details.name(self) -> Str {
  if @title.is_blank() { "Untitled dig" } else { @title.trim() }
}

// What the crew measured. Either way, the grid has the wall that's left.
pub table ReadingKind | label: Str {
  wall_thickness      | "Wall thickness"
  pit_depth           | "Pit depth"
}

pub ReadingKind is Json

pub data Job is Json {
  details: Details = Details {},
  pipe: Pipe,
  grid: Frozen<Grid>,
  kind: ReadingKind = :wall_thickness,
  marks: Marks = Marks {},
  company: Company,
  yield_strength: Pressure? = none,
  operating_pressure: Pressure? = none,
}
  where marks.fit(grid.value)
    and (yield_strength.map(it => pressures.is_yield(it, pipe.unit)) else true)

pub fn Job.can_be_rated(self) -> Bool {
  @yield_strength is not none and @operating_pressure is not none
}

// Only one layer is erased, so that tidying a patch can't take a weld away.
pub fn Job.erase(edit self, layer: Layer, cells: [Cell]) {
  claim every cell: Cell {
    every kind: Layer {
      is_painted(cell, kind, @marks)
        == (is_painted(cell, kind, old @marks) and not (kind == layer and cells.has(cell)))
    }
  }

  erased = Set.of(cells)
  match layer {
    :corrosion => {
      // The cells that hold a group's tick may be erased or cut off, so all of it takes the tick.
      @marks.select(@ticked_groups_at(erased), true)
      @marks.corrosion.remove_all(erased)
      @marks.selected.remove_all(erased)
    }
    :weld => @marks.weld.remove_all(erased)
    :long_seam => @marks.long_seam.remove_all(erased)
    :doubtful => @marks.doubtful.remove_all(erased)
  }
}

// All the cells of each selected group that has any of these.
fn Job.ticked_groups_at(self, cells: Set<Cell>) -> List<Cell> {
  groups.merge(@marks.corrosion.keys(), @company.spacing.reach(@pipe, @grid.rows))
    .filter(group => group.cells.any(cell => @marks.selected.has(cell)))
    .filter(group => group.cells.any(cell => cells.has(cell)))
    .flat_map(group => group.cells)
}

// The unpainted cells that are thin, and those with no reading. A probe often can't read a weld, so
// neither that nor a long seam is called corroded just for that.
pub fn Job.cells_to_auto_paint(self) -> List<Cell> {
  claim every cell in result { @grid.has(cell) and not @marks.corrosion.has(cell) }
  claim every cell: Cell {
    if @grid.has(cell) and not @marks.corrosion.has(cell) {
      result.has(cell) == match @grid.reading(cell) {
        some(reading) => reading * 100 <= (100 - @company.threshold) * @pipe.wall
        none => not @marks.weld.has(cell) and not @marks.long_seam.has(cell)
      }
    }
  }

  @grid.cells().filter(cell => {
    is_unread = @is_missing_off_long_seam(cell) and not @marks.weld.has(cell)
    (is_unread or @is_thin(cell)) and not @marks.corrosion.has(cell)
  })
}

fn Job.is_missing_off_long_seam(self, cell: Cell) -> Bool {
  @grid.reading(cell) is none and not @marks.long_seam.has(cell)
}

pub fn Job.is_thin(self, cell: Cell) -> Bool {
  @grid.reading(cell) is some(reading)
    and (@pipe.wall - reading) * 100 >= @company.threshold * @pipe.wall
}

// Whether the wall here can't be trusted to take a weld. Painted corrosion has the margin instead.
pub fn Job.is_unsound(self, cell: Cell) -> Bool {
  require @grid.has(cell)
  claim result == requirements.is_unsound(cell, self)

  (@is_missing_off_long_seam(cell) or @is_thin(cell) or @marks.doubtful.has(cell))
    and not @marks.corrosion.has(cell)
}

// A long seam that goes all the way round is a girth weld, whichever paint it was given.
pub fn Job.welded_cells(self) -> Set<Cell> {
  claim every cell: Cell { result.has(cell) == requirements.is_welded(cell, self) }

  var welded = @marks.weld
  for column in 0..@grid.columns {
    invariant every cell: Cell {
      welded.has(cell)
        == (@marks.weld.has(cell) or (cell.column < column and requirements.is_welded(cell, self)))
    }

    ring = @grid.ring(column)
    if ring.all(cell => @marks.long_seam.has(cell)) { welded.extend(ring) }
  }

  welded
}

// A new dig for the same company. Its rules carry over, unless they're in another unit.
pub fn Job.next(self, pipe: Pipe, take grid: Grid, kind: ReadingKind) -> Job {
  Job {
    details: Details { author: @details.author },
    pipe,
    grid: Frozen.of(grid),
    kind,
    company: if pipe.unit == @pipe.unit { copy @company } else { Company.starting(pipe.unit) },
    yield_strength: none,
    operating_pressure: none,
  }
}

pub fn Job.set_reading(edit self, cell: Cell, reading: Length?) {
  require @grid.has(cell)
  claim identical(@marks, old @marks) and @pipe == old @pipe and @company == old @company
  claim @grid.rows == old @grid.rows and @grid.columns == old @grid.columns
  claim every other: Cell {
    if @grid.has(other) {
      @grid.reading(other) == if other == cell { reading } else { (old @grid).reading(other) }
    }
  }

  var grid = @grid.value
  grid.readings[cell.row * grid.columns + cell.column] = reading
  @grid = Frozen.of(grid)
}

// Only a cell that was corrected to more than the nominal wall can outgrow the longest length.
pub type WallRefusal = under_deepest_pit(depth: Int) | too_large

// How far a reading is below the nominal wall.
spec fn depth_at(cell: Cell, job: Job) -> Int? {
  require job.grid.has(cell)

  job.pipe.wall - (try job.grid.reading(cell))
}

// What the crew measured stays as it is. So if that was depths, the wall left moves.
pub fn Job.set_wall(edit self, wall: PositiveLength) fails WallRefusal {
  claim if fails { identical(self, old self) } else { @pipe == Pipe { ..old @pipe, wall } }
  claim identical(self, Job { ..old self, pipe: @pipe, grid: @grid })
  claim @grid.rows == old @grid.rows and @grid.columns == old @grid.columns
  claim if @kind == :wall_thickness { succeeds and identical(@grid, old @grid) }
  claim if @kind == :pit_depth {
    every cell: Cell {
      if @grid.has(cell) { depth_at(cell, self) == depth_at(cell, old self) }
    }
  }

  claim if @kind == :pit_depth {
    succeeds == (every reading in old @grid.readings {
      if reading is some(left) { 0 <= wall - (old @pipe.wall - left) <= lengths.longest }
    })
  }

  if @kind == :pit_depth {
    growth = wall - @pipe.wall
    if @grid.thinnest() is some(thinnest) and thinnest + growth < 0 {
      fail WallRefusal.under_deepest_pit(@pipe.wall - thinnest)
    }

    if @grid.readings.any(reading => reading is some(left) and left + growth > lengths.longest) {
      fail WallRefusal.too_large
    }

    readings = @grid.readings.map(reading => reading.map(left => Length(left + growth)))
    @grid = Frozen.of(Grid { ..@grid.value, readings })
  }

  @pipe.wall = wall
}

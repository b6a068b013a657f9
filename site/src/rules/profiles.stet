// What the readings say about the wall, and no more than that.
import ./footprints { Footprint, is_inside }
import ./grid { Cell, Column, Grid }
import ./lengths { Length }

// The thinnest wall in some cells. If any of them has no trusted reading, the wall there could be
// anything, so the others give only an upper limit.
pub type Wall = exactly(Length) | at_most(Length) | unknown

pub fn Wall.reading(self) -> Length? {
  claim if result is some(figure) {
    self == :exactly(figure) or self == :at_most(figure)
  } else {
    self == :unknown
  }

  match self {
    :exactly(reading) | :at_most(reading) => reading
    :unknown => none
  }
}

// `thinner_doubtful` is the thinnest doubtful reading, if no trusted one is as thin. Doubt never
// hides a pit.
pub data Measure { wall: Wall, thinner_doubtful: Length?, missing: Int, doubtful: Int }

pub fn Measure.worst(self) -> Length? {
  claim result == @thinner_doubtful or result == @wall.reading()

  if @thinner_doubtful is none { @wall.reading() } else { @thinner_doubtful }
}

pub spec fn is_trusted(cell: Cell, grid: Grid, doubted: Set<Cell>) -> Bool {
  grid.has(cell) and grid.reading(cell) is not none and not doubted.has(cell)
}

// Whether this reading was really taken in the box, in a cell that's doubted or in one that isn't.
pub spec fn was_taken(
  reading: Length,
  is_doubted: Bool,
  box: Footprint,
  grid: Grid,
  doubted: Set<Cell>,
) -> Bool {
  any cell: Cell {
    is_inside(cell, box)
      and grid.has(cell)
      and grid.reading(cell) == reading
      and doubted.has(cell) == is_doubted
  }
}

// Whether a measure owns up to one cell: to its reading, to the lack of one, and to any doubt.
pub spec fn allows_for(found: Measure, cell: Cell, grid: Grid, doubted: Set<Cell>) -> Bool {
  grid.has(cell) and match grid.reading(cell) {
    none => found.wall is not :exactly(_) and found.missing > 0
    some(reading) if doubted.has(cell) => found.wall is not :exactly(_)
      and found.doubtful > 0
      and found.worst() is some(worst)
      and worst <= reading
    some(reading) => found.wall.reading() is some(thinnest) and thinnest <= reading
  }
}

// Whether a measure says what the readings in a box do, and is neither better nor worse.
pub spec fn is_true_of(found: Measure, box: Footprint, grid: Grid, doubted: Set<Cell>) -> Bool {
  (every cell: Cell {
    if is_inside(cell, box) { allows_for(found, cell, grid, doubted) }
  })
    and (found.wall is :exactly(_)
      or (any cell: Cell { is_inside(cell, box) and not is_trusted(cell, grid, doubted) }))
    and (if found.wall.reading() is some(thinnest) {
      was_taken(thinnest, false, box, grid, doubted)
    })
    and (if found.thinner_doubtful is some(thinner) {
      was_taken(thinner, true, box, grid, doubted)
        and (if found.wall.reading() is some(thinnest) { thinner < thinnest })
    })
}

pub fn measure_box(box: Footprint, grid: Grid, doubted: Set<Cell>) -> Measure {
  claim is_true_of(result, box, grid, doubted)

  measure(box.cells(), grid, doubted)
}

fn measure(cells: [Cell], grid: Grid, doubted: Set<Cell>) -> Measure {
  require every cell in cells { grid.has(cell) }

  // The wall is called exact only if every cell has a reading that nobody doubts.
  claim (result.wall is :exactly(_))
    == (cells.size > 0
      and (every cell in cells { grid.reading(cell) is not none and not doubted.has(cell) }))

  // The figure is a trusted reading that was really taken, and no such reading is thinner.
  claim if result.wall.reading() is some(thinnest) {
    any cell in cells { grid.reading(cell) == thinnest and not doubted.has(cell) }
  }

  claim every cell in cells {
    if grid.reading(cell) is some(reading) and not doubted.has(cell) {
      result.wall.reading() is some(thinnest) and thinnest <= reading
    }
  }

  // No reading at all, trusted or not, is thinner than the worst that's reported.
  claim every cell in cells {
    if grid.reading(cell) is some(reading) { result.worst() is some(worst) and worst <= reading }
  }

  // A doubtful reading that's reported was really taken, and is thinner than the trusted ones.
  claim if result.thinner_doubtful is some(thinner) {
    (any cell in cells { grid.reading(cell) == thinner and doubted.has(cell) })
      and (if result.wall.reading() is some(thinnest) { thinner < thinnest })
  }

  trusted = thinnest_of(cells.filter(cell => not doubted.has(cell)), grid)
  thinnest_doubted = thinnest_of(cells.filter(cell => doubted.has(cell)), grid)
  missing = cells.count(cell => grid.reading(cell) is none)
  doubtful = cells.count(cell => grid.reading(cell) is not none and doubted.has(cell))
  reading = trusted
    else return Measure { wall: :unknown, thinner_doubtful: thinnest_doubted, missing, doubtful }
  Measure {
    wall: if missing + doubtful == 0 { :exactly(reading) } else { :at_most(reading) },
    thinner_doubtful: if thinnest_doubted is some(it) and it < reading { it } else { none },
    missing,
    doubtful,
  }
}

fn thinnest_of(cells: [Cell], grid: Grid) -> Length? {
  cells.filter_map(cell => grid.reading(cell)).min()
}

// One point of a depth profile.
pub data Station { key column: Column, measure: Measure }

// The thinnest wall in each column of a footprint, whether or not that cell was painted.
pub fn profile(footprint: Footprint, grid: Grid, doubted: Set<Cell>) -> List<Station> {
  claim result.size == footprint.last - footprint.first + 1
  claim every step, station in result {
    station.column == footprint.first + step
      and is_true_of(
        station.measure,
        Footprint { ..footprint, first: station.column, last: station.column },
        grid,
        doubted,
      )
  }

  List.filled_by(footprint.last - footprint.first + 1, step => {
    column = footprint.first + step
    slice = Footprint { ..footprint, first: column, last: column }
    Station { column, measure: measure_box(slice, grid, doubted) }
  })
}

// SVG paths for a depth profile and a cross-section.
import math { tau }
import ../rules/profiles { Station, Wall }

// In a profile, x counts columns and y is the thickness, upward from 0. A column's bar is the steel
// that's left, so one with no trusted reading gets none.
pub fn bars(profile: [Station], is_wanted: fn(Wall) -> Bool) -> Text {
  var path = ""
  for x, station in profile {
    wall = station.measure.wall
    if is_wanted(wall) and wall.reading() is some(reading) { path.add("M{x} 0V-{reading}h1V0z") }
  }

  path
}

// The line along the bars' tops. It breaks at an unknown column, and never bridges one.
pub fn river_bottom(profile: [Station]) -> Text {
  var path = "", is_joined = false
  for x, station in profile {
    thinnest = station.measure.wall.reading()
    if thinnest is some(reading) {
      path.add(if is_joined { "V-{reading}h1" } else { "M{x} -{reading}h1" })
    }

    is_joined = thinnest is not none
  }

  path
}

// One row's piece of a ring about the origin, with row 0 starting at the top.
pub fn sector(row: Int, rows: Int, inner: F64, outer: F64) -> Text {
  (from, middle, to) =
    (F64(row) / F64(rows), (F64(row) + 0.5) / F64(rows), F64(row + 1) / F64(rows))

  // Each edge is two arcs, since a single one can't be a whole circle.
  outside = "A{outer} {outer} 0 0 1 "
  inside = "A{inner} {inner} 0 0 0 "
  "M{polar(from, outer)}{outside}{polar(middle, outer)}{outside}{polar(to, outer)}"
    + "L{polar(to, inner)}{inside}{polar(middle, inner)}{inside}{polar(from, inner)}z"
}

fn polar(turns: F64, radius: F64) -> Text {
  angle = turns * tau
  "{(radius * angle.sin()).to_fixed(2)} {(-radius * angle.cos()).to_fixed(2)}"
}

import ../rules/drawn_jobs { drawn }
import ../rules/footprints { Arc }

test "each reading is shaded by its loss, and a missing one isn't shaded as sound" {
  job = drawn("11 9.1 - 9\n0 2 2.1 10")
  expect shades(job.grid.value, job.pipe) == [
    "M0 0h2v1h-2zM3 1h1v1h-1z",
    "M3 0h1v1h-1z",
    "",
    "",
    "",
    "",
    "",
    "M2 1h1v1h-1z",
    "M0 1h2v1h-2z",
  ]
}

test "outlines and frames stay open at the top seam" {
  expect outline(drawn("5c\n9\n5c").marks.corrosion, 3) == "M0 1h1M0 0v1M1 0v1M0 2h1M0 2v1M1 2v1"
  expect frame(Footprint { first: 1, last: 2, arc: Arc { top: 3, count: 2, rows: 4 } })
    == "M1 3h2v2h-2zM1 -1h2v2h-2z"
}

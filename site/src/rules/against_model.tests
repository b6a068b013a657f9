// Compares the code with model.tests on random jobs. The points for review come last.
import ./assessment { Feature, assess }
import ./findings { Finding, review }
import ./lengths { Length }
import ./model { is_covered, stretch }
import ./random_jobs { partly_painted, places, random_job }

test "the groups are the model's, numbered from upstream" (seed: u32) {
  job = random_job(seed)
  features = assess(job).features
  expect features.map(it => places(it.cells)).sorted()
    == model.groups(job).map(it => places(it)).sorted()
  for at, feature in features {
    expect feature.number == at + 1
    expect features[..at].all(earlier => earlier.span.start <= feature.span.start)
  }
}

test "each group's figures and counts are the model's" (seed: u32) {
  job = random_job(seed)
  for feature in assess(job).features {
    columns = model.box_columns(feature.footprint, job)
    expect feature.profile.map(it => (it.column, it.measure))
      == columns.map(cells => (cells[0].column, model.measure(cells, job)))
    expect feature.measure == model.measure(columns.flat_map(cells => cells), job)
  }
}

test "the sleeves can all be laid, and none cover more ticked groups, or as many for less" (
  seed: u32,
) {
  job = random_job(seed)
  sleeves = assess(job).sleeves
  ticked = model.ticked_stretches(job)
  expect sleeves.all(sleeve => model.every_sleeve(job).has(sleeve))
  expect model.cost(sleeves, ticked) == model.least_cost(job, ticked)
}

test "each group is given its sleeve, or the true reason for having none" (seed: u32) {
  job = random_job(seed)
  found = assess(job)
  for feature in found.features {
    expect feature.repair == model.repair(feature.cells, found.sleeves, job)
  }
}

fn trusted_profile(feature: Feature) -> List<Length?> {
  feature.profile.map(station => station.measure.wall.reading())
}

// The model's floats can be out by this many psi.
const slack = 1e-7

test "each safe pressure is the lowest of all the runs', and is set by the first such run" (
  seed: u32,
) {
  job = random_job(seed)
  for feature in assess(job).features {
    profile = trusted_profile(feature)
    runs = model.runs(profile, job)
    expect (feature.rating?.limit is none) == (runs.is_empty() or model.is_too_deep(profile, job))
    limit = feature.rating?.limit else continue
    lowest = runs.map(run => run.pressure).min() else panic("no run")
    expect limit.pressure % 1000 == 0
    expect lowest - 1.0 - slack < F64(limit.pressure / 1000) <= lowest + slack
    weakest = runs.filter(run => run.pressure <= lowest + slack)[0]
    first = feature.profile[weakest.start].column
    expect (limit.first, limit.last) == (first, first + weakest.count - 1)
  }
}

test "each group's doubts and verdict are the model's" (seed: u32) {
  job = if each(false, true) { random_job(seed) } else { partly_painted(seed) }
  growing = model.cells_that_could_grow(job)
  for feature in assess(job).features {
    rating = feature.rating else panic("no rating")
    doubts = model.doubts(feature.cells, feature.footprint, growing.has(feature.cells[0]), job)
    expect rating.doubts == doubts
    expect rating.verdict()
      == model.verdict(rating.limit?.pressure, trusted_profile(feature), doubts, job)
  }
}

test "a total is None just if it has no groups and all the wall is sound" (seed: u32) {
  job = random_job(seed)
  found = assess(job)
  groups = model.groups(job)
  bare = groups.filter(cells => not is_covered(cells, found.sleeves, job))
  for (counted, total) in [
    (groups.size, found.lowest_of_all()),
    (bare.size, found.lowest_uncovered()),
  ] {
    expect (total is none) == (counted == 0 and model.unsound(job).is_empty())
    if counted == 0 and total is some(figure) { expect figure == :unknown }
  }
}

fn remarks(points: [Finding], subject: Str, words: Str) -> List<Text> {
  points.filter(it => it.subject == subject and it.text.contains(words)).map(it => it.text)
}

// The number of readings that such a remark begins with, or 0 if it isn't made.
fn count_raised(points: [Finding], subject: Str, words: Str) -> Int {
  remarks(points, subject, words).sum(text => text.cut(' ').0.to_int() else panic("no count"))
}

test "a group has a point for its verdict just if it doesn't pass and has no sleeve" (seed: u32) {
  job = random_job(seed)
  found = assess(job)
  serious = review(job, found).filter(it => it.is_serious)
  for feature in found.features {
    rating = feature.rating else panic("no rating")
    has_sleeve = is_covered(feature.cells, found.sleeves, job)
    reasons = rating.doubts.size + if rating.failure is none { 0 } else { 1 }
    said = remarks(serious, feature.name(), "no sleeve covers it")
      .map(it => it.split_text(". ").list().size - 1)
    expect said == if has_sleeve or reasons == 0 { List<Int>() } else { [reasons] }
  }
}

test "a group may run on past the grid just if it has a cell in the first or last column" (
  seed: u32,
) {
  job = random_job(seed)
  found = assess(job)
  serious = review(job, found).filter(it => it.is_serious)
  for feature in found.features {
    is_at_an_end = model.is_at_an_end(feature.cells, job)
    expect remarks(serious, feature.name(), "run on past").size == if is_at_an_end { 1 } else { 0 }
  }
}

test "each missing or doubtful reading is raised wherever it could matter" (seed: u32) {
  job = random_job(seed)
  found = assess(job)
  points = review(job, found)
  untrusted = model.untrusted(job)
  expect count_raised(points, "Grid", "outside the painted") == model.unpainted(untrusted, job).size
  for feature in found.features {
    near = untrusted.filter(cell => model.should_merge([cell], feature.cells, job))
    inside = feature.measure.missing + feature.measure.doubtful
    expect count_raised(points, feature.name(), "missing, so") == feature.measure.missing
    expect count_raised(points, feature.name(), "within the interaction") == near.size - inside
  }

  poor = Set.of(untrusted + model.thin(job)).keys().map(cell => stretch([cell], job))
  for at, sleeve in found.sleeves {
    for end in [sleeve.start, sleeve.end] {
      expect count_raised(points, "S{at + 1}", "its end at {job.pipe.unit.show(end)}")
        == poor.count(column => column.start <= end <= column.end)
    }
  }
}

test "each run of welded columns is one weld, and a sleeve says which it bridges" (seed: u32) {
  job = random_job(seed)
  found = assess(job)
  welds = model.stretches(model.welded(job), job)
  expect found.welds == welds
  for at, sleeve in found.sleeves {
    bridged = welds.filter(weld => model.is_over(sleeve, weld))
    expect remarks(review(job, found), "S{at + 1}", "bridges")
      == bridged.map(weld => "It bridges the weld at {job.pipe.unit.show_span(weld)}.")
  }
}

test "an end is said to cross a long seam just if it touches a column that has one" (seed: u32) {
  job = random_job(seed)
  found = assess(job)
  points = review(job, found)
  long_seam = job.marks.long_seam.keys().map(cell => stretch([cell], job))
  for at, sleeve in found.sleeves {
    for end in [sleeve.start, sleeve.end] {
      said = remarks(points, "S{at + 1}", "Its end at {job.pipe.unit.show(end)} crosses")
      expect said.size == if long_seam.any(it => it.start <= end <= it.end) { 1 } else { 0 }
    }
  }
}

test "an unpainted loss that's shown as 80% or more is serious" (seed: u32) {
  job = random_job(seed)
  raised = remarks(review(job, assess(job)).filter(it => it.is_serious), "Grid", "wall gone")
  if model.deepest_unpainted_loss(job) is some(deepest) and deepest >= 80 {
    expect raised.size == 1 and raised[0].contains("shows {deepest}% of")
  } else {
    expect raised == []
  }
}

test "unpainted thin wall is serious just if the job has its pressures and some has no sleeve" (
  seed: u32,
) {
  var job = random_job(seed)
  has_pressures = each(true, false)
  if not has_pressures { job.operating_pressure = none }
  found = assess(job)
  thin = model.unpainted(model.thin(job), job)
  is_bare = thin.any(cell => not is_covered([cell], found.sleeves, job))
  raised = review(job, found).filter(it => it.text.contains("thin but not painted"))
  expect raised.size == min(thin.size, 1)
  for point in raised {
    expect point.is_serious == (has_pressures and is_bare)
    expect point.text.contains("no safe pressure until") == point.is_serious
  }
}

test "the unsound stretches are listed, and every reason names them if there are any" (seed: u32) {
  job = random_job(seed)
  points = review(job, assess(job))
  unsound = model.unsound(job)
  expect points.flat_map(it => it.stretches) == model.stretches(unsound, job)
  for point in points.filter(it => it.text.starts_with("It isn't covered.")) {
    expect point.text.contains("Thin, missing or doubtful readings") == (unsound.size > 0)
  }
}

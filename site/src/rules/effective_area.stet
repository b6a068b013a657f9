// A depth profile's safe pressure, by ASME B31G's effective-area method.
//
// Floats find the weakest run and guess at its figure. Whole numbers then settle the figure, so
// that no rounding can make it too high.
import big { Integer }
import ./grid { Column }
import ./lengths { Length }
import ./pipe { Pipe }
import ./pressures { Factor, Pressure, scale }
import ./profiles { Station }

// Two runs whose pressures differ by less than this share are taken to tie.
const tie = 1e-12

pub data Basis { pipe: Pipe, yield_strength: Pressure, factor: Factor }

// A safe pressure, and the first and last columns of the run that sets it.
pub data Limit { pressure: Int, first: Column, last: Column }

// `count` neighboring stations from `start`, and the sum of their depths.
data Run { start: Int, count: Int, depths: Int }

// It's none if no column has a trusted reading.
pub fn limit(profile: [Station], basis: Basis) -> Limit? {
  runs = deepest_runs(profile, basis.pipe)
  var weakest = try runs.first()
  for run in runs {
    if estimate(run, basis) < estimate(weakest, basis) * (1.0 - tie) { weakest = run }
  }

  step = scale(basis.pipe.unit).step
  var steps = Int(estimate(weakest, basis).to_int_clamped(0) / step)
  while bears(weakest, (steps + 1) * step, basis) { steps += 1 }
  for run in runs {
    while not bears(run, steps * step, basis) { (steps, weakest) = (steps - 1, run) }
  }

  Limit {
    pressure: steps * step,
    first: profile[weakest.start].column,
    last: profile[weakest.start + weakest.count - 1].column,
  }
}

// Of the runs of one length, the deepest is the weakest. This gives that for each length, from the
// shortest, and takes the one upstream if two are as deep.
fn deepest_runs(profile: [Station], pipe: Pipe) -> List<Run> {
  depths = profile.map(it => it.measure.wall.reading().map(reading => max(pipe.wall - reading, 0)))
  var deepest = List<Run>()
  for start in 0..depths.size {
    var sum = 0
    for at in 0..depths.size - start {
      sum += depths[start + at] else break
      if at == deepest.size {
        deepest.push(Run { start, count: at + 1, depths: sum })
      } else if sum > deepest[at].depths {
        deepest[at] = Run { start, count: at + 1, depths: sum }
      }
    }
  }

  deepest
}

fn flow_stress(basis: Basis) -> Int { basis.yield_strength + scale(basis.pipe.unit).flow_margin }

// The run's failure pressure over the safety factor, in floats.
fn estimate(run: Run, basis: Basis) -> F64 {
  (diameter, wall) = (F64(basis.pipe.diameter), F64(basis.pipe.wall))
  length = F64(run.count * basis.pipe.pitch)
  z = length * length / (diameter * wall)
  bulging = if z <= 50.0 { (1.0 + 0.6275 * z - 0.003375 * z * z).sqrt() } else { 0.032 * z + 3.3 }
  loss = F64(run.depths) / F64(run.count) / wall
  intact = 2.0 * wall * F64(flow_stress(basis)) / diameter
  intact * (1.0 - loss) / (1.0 - loss / bulging) * 1000.0 / F64(basis.factor)
}

fn product(a: Int, b: Int) -> Integer { Integer.from_int(a).mul_int(b) }
fn squared(n: Integer) -> Integer { n.mul(n) }

// Whether the run's failure pressure is at least this pressure times the safety factor.
fn bears(run: Run, pressure: Int, basis: Basis) -> Bool {
  Pipe { diameter, wall, pitch, .. } = basis.pipe
  load = product(pressure, basis.factor * diameter)
  intact = product(2000 * wall, flow_stress(basis))
  whole = run.count * wall
  excess = load.mul_int(whole).sub(intact.mul_int(whole - run.depths))
  if excess.sign() <= 0 { return true }
  (length_squared, dt) = (product(run.count * pitch, run.count * pitch), product(diameter, wall))
  bulging_squared = if length_squared.compare(dt.mul_int(50)) <= 0 {
    squared(dt.mul_int(1000))
      .add(length_squared.mul(dt).mul_int(627_500))
      .sub(squared(length_squared).mul_int(3375))
  } else {
    squared(length_squared.mul_int(32).add(dt.mul_int(3300)))
  }

  bulging_squared.mul(squared(excess)).compare(squared(load.mul(dt).mul_int(1000 * run.depths)))
    <= 0
}

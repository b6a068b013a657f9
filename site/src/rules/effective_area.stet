// A depth profile's safe pressure, by ASME B31G's effective-area method.
//
// Floats find the weakest run and guess at its figure. Whole numbers then settle the figure, so
// that no rounding can make it too high.
import big { Integer }
import ./grid { Column }
import ./pipe { Pipe }
import ./pressures { Factor, Pressure, scale }
import ./profiles { Station }

part proofs/effective_area

// Two runs whose pressures differ by less than this share are taken to tie.
const tie = 1e-12

pub data Basis { pipe: Pipe, yield_strength: Pressure, factor: Factor }

// A safe pressure, and the first and last columns of the run that sets it.
pub data Limit { pressure: Int, first: Column, last: Column }

// `count` neighboring stations from `start`, and the sum of their depths.
data Run { start: Int, count: Int, depths: Int }

// Whether the stations from `start` up to `end` are a run: one or more, each with a trusted
// reading.
pub spec fn is_run(start: Int, end: Int, profile: [Station]) -> Bool {
  0 <= start < end <= profile.size
    and (every at in start..end { profile[at].measure.wall.reading() is not none })
}

pub spec fn depth(station: Station, pipe: Pipe) -> Int {
  if station.measure.wall.reading() is some(reading) and reading < pipe.wall {
    pipe.wall - reading
  } else {
    0
  }
}

pub spec fn sum_of_depths(run: [Station], pipe: Pipe) -> Int { run.sum(it => depth(it, pipe)) }

// M², times (1000Dt)² to make it a whole number. z is ll / dt.
pub spec fn m_squared(count: Int, pipe: Pipe) -> Int {
  opaque
  (ll, dt) = (count * pipe.pitch * (count * pipe.pitch), pipe.diameter * pipe.wall)
  if ll <= 50 * dt {
    1_000_000 * (dt * dt) + 627_500 * (ll * dt) - 3375 * (ll * ll)
  } else {
    (32 * ll + 3300 * dt) * (32 * ll + 3300 * dt)
  }
}

// Whether pressure × factor ≤ (2tS/D) × (1 − d/t) / (1 − d/(tM)), for a run of `count` columns
// whose mean depth d is `depths / count`. With the fractions cleared, that's
// M × excess ≤ load × depths. Both sides are then squared, so nothing is rounded.
pub spec fn allows(pressure: Int, count: Int, depths: Int, basis: Basis) -> Bool {
  opaque
  (diameter, t) = (basis.pipe.diameter, basis.pipe.wall)
  s = basis.yield_strength + if basis.pipe.unit == :inches { 10_000_000 } else { 69_000 }
  load = pressure * (basis.factor * diameter)
  excess = load * (count * t) - 2000 * t * s * (count * t - depths)
  room = 1000 * (diameter * t) * (load * depths)
  excess <= 0 or m_squared(count, basis.pipe) * (excess * excess) <= room * room
}

pub spec fn run_allows(pressure: Int, run: [Station], basis: Basis) -> Bool {
  allows(pressure, run.size, sum_of_depths(run, basis.pipe), basis)
}

pub spec fn every_run_allows(pressure: Int, profile: [Station], basis: Basis) -> Bool {
  every start in 0..profile.size {
    every end in 0..=profile.size {
      if is_run(start, end, profile) { run_allows(pressure, profile[start..end], basis) }
    }
  }
}

// Whether a figure is in whole steps, and the run that's marked wouldn't allow one step more.
pub spec fn is_set_by_its_run(found: Limit, profile: [Station], basis: Basis) -> Bool {
  step = if basis.pipe.unit == :inches { 1000 } else { 10 }
  found.pressure % step == 0
    and (any start in 0..profile.size {
      any end in 0..=profile.size {
        is_run(start, end, profile)
          and (profile[start].column, profile[end - 1].column) == (found.first, found.last)
          and not run_allows(found.pressure + step, profile[start..end], basis)
      }
    })
}

pub fn limit(profile: [Station], basis: Basis) -> Limit? {
  claim (result is none) == (every station in profile { station.measure.wall.reading() is none })
  claim if result is some(found) { every_run_allows(found.pressure, profile, basis) }
  claim if result is some(found) { is_set_by_its_run(found, profile, basis) }

  runs = deepest_runs(profile, basis.pipe)
  var weakest = try runs.first()
  for run in runs {
    if estimate(run, basis) < estimate(weakest, basis) * (1.0 - tie) { weakest = run }
  }

  step = scale(basis.pipe.unit).step
  var steps = Int(estimate(weakest, basis).to_int_clamped(0) / step)
  while bears(weakest, (steps + 1) * step, basis) { steps += 1 }
  for at, run in runs {
    invariant runs.has(weakest) and steps >= 0
    invariant not allows((steps + 1) * step, weakest.count, weakest.depths, basis)

    while not bears(run, steps * step, basis) {
      invariant runs.has(weakest) and steps >= 0
      invariant not allows((steps + 1) * step, weakest.count, weakest.depths, basis)

      proof any_run_allows_nothing(run.count, run.depths, basis)
      proof all_allow_less((steps - 1) * step, steps * step, runs[..at], basis)
      (steps, weakest) = (steps - 1, run)
    }
  }

  proof the_deepest_decide(steps * step, runs, profile, basis)

  Limit {
    pressure: steps * step,
    first: profile[weakest.start].column,
    last: profile[weakest.start + weakest.count - 1].column,
  }
}

// Of the runs of one length, the deepest is the weakest. This gives that for each length, from the
// shortest, and takes the one upstream if two are as deep.
fn deepest_runs(profile: [Station], pipe: Pipe) -> List<Run> {
  claim are_runs_of(result, profile, pipe)
  claim every start in 0..profile.size {
    are_deepest_from(start, profile.size, result, profile, pipe)
  }

  depths = profile.map(it => it.measure.wall.reading().map(reading => max(pipe.wall - reading, 0)))
  var deepest = List<Run>()
  for start in 0..depths.size {
    invariant are_runs_of(deepest, profile, pipe)
    invariant every done in 0..start {
      are_deepest_from(done, profile.size, deepest, profile, pipe)
    }

    var sum = 0
    for at in 0..depths.size - start {
      invariant at <= deepest.size and (at == 0 or is_run(start, start + at, profile))
      invariant sum == sum_of_depths(profile[start..start + at], pipe)
        and 0 <= sum <= at * pipe.wall
      invariant are_runs_of(deepest, profile, pipe)

      invariant are_deepest_from(start, start + at, deepest, profile, pipe)

      sum += depths[start + at] else break
      if at == deepest.size {
        deepest.push(Run { start, count: at + 1, depths: sum })
      } else if sum > deepest[at].depths {
        deepest[at] = Run { start, count: at + 1, depths: sum }
      }
    }
  }

  deepest
}

fn flow_stress(basis: Basis) -> Int { basis.yield_strength + scale(basis.pipe.unit).flow_margin }

// The run's failure pressure over the safety factor, in floats.
fn estimate(run: Run, basis: Basis) -> F64 {
  (diameter, wall) = (F64(basis.pipe.diameter), F64(basis.pipe.wall))
  length = F64(run.count * basis.pipe.pitch)
  z = length * length / (diameter * wall)
  bulging = if z <= 50.0 { (1.0 + 0.6275 * z - 0.003375 * z * z).sqrt() } else { 0.032 * z + 3.3 }
  loss = F64(run.depths) / F64(run.count) / wall
  intact = 2.0 * wall * F64(flow_stress(basis)) / diameter
  intact * (1.0 - loss) / (1.0 - loss / bulging) * 1000.0 / F64(basis.factor)
}

fn product(a: Int, b: Int) -> Integer {
  claim result.value() == a * b

  Integer.from_int(a).mul_int(b)
}

fn squared(n: Integer) -> Integer {
  claim result.value() == n.value() * n.value()

  n.mul(n)
}

// M², times (1000Dt)².
fn bulging_squared(count: Int, pipe: Pipe) -> Integer {
  claim result.value() == m_squared(count, pipe)

  (ll, dt) = (product(count * pipe.pitch, count * pipe.pitch), product(pipe.diameter, pipe.wall))
  if ll.compare(dt.mul_int(50)) > 0 {
    m = ll.mul_int(32).add(dt.mul_int(3300))
    proof equal_squares(m.value(), 32 * ll.value() + 3300 * dt.value())
    return squared(m)
  }

  squared(dt).mul_int(1_000_000).add(ll.mul(dt).mul_int(627_500)).sub(squared(ll).mul_int(3375))
}

// Whether the run's failure pressure is at least this pressure times the safety factor.
fn bears(run: Run, pressure: Int, basis: Basis) -> Bool {
  claim result == allows(pressure, run.count, run.depths, basis)

  Pipe { diameter, wall, .. } = basis.pipe
  load = product(pressure, basis.factor * diameter)
  intact = product(2000 * wall, flow_stress(basis))
  excess = load.mul_int(run.count * wall).sub(intact.mul_int(run.count * wall - run.depths))
  room = product(diameter, wall).mul_int(1000).mul(load.mul_int(run.depths))
  proof allows_from(
    load.value(),
    intact.value(),
    excess.value(),
    room.value(),
    pressure,
    run,
    basis,
  )
  excess.sign() <= 0
    or bulging_squared(run.count, basis.pipe).mul(squared(excess)).compare(squared(room)) <= 0
}

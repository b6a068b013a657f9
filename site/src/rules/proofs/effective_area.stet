part of effective_area

// Whether these are runs of the profile, one of each length from 1 up.
spec fn are_runs_of(runs: [Run], profile: [Station], pipe: Pipe) -> Bool {
  every at, run in runs {
    run.count == at + 1
      and is_run(run.start, run.start + run.count, profile)
      and run.depths == sum_of_depths(profile[run.start..run.start + run.count], pipe)
      and 0 <= run.depths <= run.count * pipe.wall
  }
}

// Whether no run from `start` that ends by `stop` is deeper than the one of its length here.
spec fn are_deepest_from(
  start: Int,
  stop: Int,
  runs: [Run],
  profile: [Station],
  pipe: Pipe,
) -> Bool {
  every end in 0..=stop {
    if is_run(start, end, profile) {
      end - start <= runs.size
        and 0 <= sum_of_depths(profile[start..end], pipe) <= runs[end - start - 1].depths
    }
  }
}

spec fn all_allow(pressure: Int, runs: [Run], basis: Basis) -> Bool {
  every run in runs { allows(pressure, run.count, run.depths, basis) }
}

proof fn any_run_allows_nothing(count: Int, depths: Int, basis: Basis) {
  require depths <= count * basis.pipe.wall
  claim allows(0, count, depths, basis)
}

proof fn m_is_above_one(count: Int, pipe: Pipe) {
  require count > 0

  spec one = 1000 * (pipe.diameter * pipe.wall)
  claim m_squared(count, pipe) > one * one

  spec (ll, dt) = (count * pipe.pitch * (count * pipe.pitch), pipe.diameter * pipe.wall)
  both_formulas_are_above_one(ll, dt)
}

proof fn both_formulas_are_above_one(ll: Int, dt: Int) {
  require ll > 0, dt > 0
  claim if ll <= 50 * dt { 627_500 * ll * dt > 3375 * ll * ll }
  claim (32 * ll + 3300 * dt) * (32 * ll + 3300 * dt) > (1000 * dt) * (1000 * dt)
}

// If M × e ≤ b, the same goes for any e and b whose ratio is no greater.
proof fn a_smaller_ratio_holds(mm: Int, one: Int, e: Int, b: Int, e2: Int, b2: Int) {
  require mm > 0, one > 0, e > 0, e2 > 0, b >= 0, b2 >= 0
  require mm * (e * e) <= (one * b) * (one * b), e2 * b <= e * b2
  claim mm * (e2 * e2) <= (one * b2) * (one * b2)

  mul_monotonic((e2 * b) * (e2 * b), (e * b2) * (e * b2), mm)
}

// The terms are those of `allows`, and `intact` is 2tS.
spec fn holds(load: Int, intact: Int, whole: Int, depths: Int, mm: Int, one: Int) -> Bool {
  excess = load * whole - intact * (whole - depths)
  room = one * (load * depths)
  excess <= 0 or mm * (excess * excess) <= room * room
}

proof fn less_load_holds(
  less: Int,
  load: Int,
  intact: Int,
  whole: Int,
  depths: Int,
  mm: Int,
  one: Int,
) {
  require 0 <= less <= load, intact > 0, 0 <= depths <= whole, one > 0, mm > 0
  require holds(load, intact, whole, depths, mm, one)
  claim holds(less, intact, whole, depths, mm, one)

  spec left = intact * (whole - depths)
  spec (e, e2) = (load * whole - left, less * whole - left)
  if e2 > 0 {
    a_smaller_ratio_holds(mm, one, e, load * depths, e2, less * depths)
  }
}

proof fn less_depth_holds(
  less: Int,
  load: Int,
  intact: Int,
  whole: Int,
  depths: Int,
  mm: Int,
  one: Int,
) {
  require load >= 0, intact > 0, 0 <= less <= depths <= whole, one > 0, mm > one * one
  require holds(load, intact, whole, depths, mm, one)
  claim holds(load, intact, whole, less, mm, one)

  spec e = load * whole - intact * (whole - depths)
  spec e2 = load * whole - intact * (whole - less)
  mul_monotonic(less, depths, intact)
  if e2 > 0 {
    prove e * e > 0
    mul_monotonic(one * one + 1, mm, e * e)
    prove one * one * (e * e) < mm * (e * e)
    prove e * e < (load * depths) * (load * depths)
    prove e < load * depths

    // Since M is above 1, no loss leaves a pipe stronger than it was.
    prove load <= intact
    mul_nonnegative(intact - load, whole)
    a_smaller_ratio_holds(mm, one, e, load * depths, e2, load * less)
  }
}

// A run that allows a pressure allows a lower one, and so does a shallower run of its length.
proof fn allows_less(
  lower: Int,
  shallower: Int,
  pressure: Int,
  count: Int,
  depths: Int,
  basis: Basis,
) {
  require 0 <= lower <= pressure, count > 0, 0 <= shallower <= depths <= count * basis.pipe.wall
  require allows(pressure, count, depths, basis)
  claim allows(lower, count, shallower, basis)

  spec (diameter, t) = (basis.pipe.diameter, basis.pipe.wall)
  spec s = basis.yield_strength + if basis.pipe.unit == :inches { 10_000_000 } else { 69_000 }
  spec (mm, one) = (m_squared(count, basis.pipe), 1000 * (diameter * t))
  spec (less, load) = (lower * (basis.factor * diameter), pressure * (basis.factor * diameter))
  m_is_above_one(count, basis.pipe)
  less_load_holds(less, load, 2000 * t * s, count * t, depths, mm, one)
  less_depth_holds(shallower, less, 2000 * t * s, count * t, depths, mm, one)
}

proof fn all_allow_less(lower: Int, pressure: Int, runs: [Run], basis: Basis) {
  require 0 <= lower <= pressure, all_allow(pressure, runs, basis)
  require every run in runs {
    run.count > 0 and 0 <= run.depths <= run.count * basis.pipe.wall
  }

  claim every run in runs { allows(lower, run.count, run.depths, basis) } by {
    allows_less(lower, run.depths, pressure, run.count, run.depths, basis)
  }
}

proof fn the_deepest_decide(pressure: Int, runs: [Run], profile: [Station], basis: Basis) {
  require pressure >= 0, all_allow(pressure, runs, basis), are_runs_of(runs, profile, basis.pipe)
  require every start in 0..profile.size {
    are_deepest_from(start, profile.size, runs, profile, basis.pipe)
  }

  claim every_run_allows(pressure, profile, basis)

  prove every start in 0..profile.size {
    every end in 0..=profile.size {
      if is_run(start, end, profile) { run_allows(pressure, profile[start..end], basis) }
    }
  } by {
    spec depths = sum_of_depths(profile[start..end], basis.pipe)
    allows_less(pressure, depths, pressure, end - start, runs[end - start - 1].depths, basis)
  }
}

proof fn equal_squares(a: Int, b: Int) {
  require a == b
  claim a * a == b * b
}

// This restates `allows` in the values that the code works out.
proof fn allows_from(
  load: Int,
  intact: Int,
  excess: Int,
  room: Int,
  pressure: Int,
  run: Run,
  basis: Basis,
) {
  spec (diameter, t) = (basis.pipe.diameter, basis.pipe.wall)

  require load == pressure * (basis.factor * diameter), intact == 2000 * t * flow_stress(basis)
  require excess == load * (run.count * t) - intact * (run.count * t - run.depths)
  require room == 1000 * (diameter * t) * (load * run.depths)

  claim allows(pressure, run.count, run.depths, basis)
    == (excess <= 0 or m_squared(run.count, basis.pipe) * (excess * excess) <= room * room)
}

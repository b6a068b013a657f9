// Whether each group can stay in service at the operating pressure.
import ./doubts { Doubt }
import ./effective_area { Basis, Limit }
import ./groups { Group }
import ./job { Job }
import ./lengths { Length }
import ./pipe { Pipe }
import ./profiles { Station, Wall }
import ./requirements { are_its_doubts, cannot_grow, follows_the_method }

// The method stops at this loss, in percent of the wall.
pub const severe_loss = 80

// This goes by the loss as it's shown, which is rounded up.
pub fn is_severe(reading: Length, pipe: Pipe) -> Bool { pipe.loss_percent(reading) >= severe_loss }

pub type Failure = too_deep | too_weak

pub table Verdict | label: Str {
  failed          | "Fails"
  unproven        | "Unproven"
  passed          | "Passes"
}

// A safe pressure as it's reported, for one group or for the weakest of several.
pub type Figure = exactly(Int) | at_most(Int) | unknown

// There's no `limit` if the group is too deep, or has no trusted reading.
pub data Rating { limit: Limit?, failure: Failure?, doubts: List<Doubt> }

pub fn Rating.verdict(self) -> Verdict {
  if @failure is not none { :failed } else if @doubts.is_empty() { :passed } else { :unproven }
}

pub fn Rating.passes(self) -> Bool { @verdict() == :passed }

pub fn Rating.figure(self) -> Figure {
  claim (result is :exactly(_)) == (@limit is not none and @doubts.size == 0)
  claim if result is :exactly(shown) | :at_most(shown) { @limit?.pressure == shown }

  limit = @limit else return :unknown
  if @doubts.is_empty() { :exactly(limit.pressure) } else { :at_most(limit.pressure) }
}

// The lowest safe pressure of these groups. Unsound wall anywhere on the grid could be weaker than
// all of them, so it's none only if there's neither a group nor any such wall.
pub fn lowest(ratings: [Rating], has_unsound_wall: Bool) -> Figure? {
  claim (result is none) == (ratings.is_empty() and not has_unsound_wall)
  claim (result == :unknown)
    == ((ratings.is_empty() and has_unsound_wall)
      or (any rating in ratings { rating.limit is none }))
  claim if result is some(:exactly(least)) | some(:at_most(least)) {
    (any rating in ratings { rating.limit?.pressure == least })
      and (every rating in ratings { rating.limit is some(limit) and least <= limit.pressure })
      and (result is some(:at_most(_)))
        == (has_unsound_wall or (any rating in ratings { rating.doubts.size > 0 }))
  }

  if ratings.is_empty() and has_unsound_wall { return :unknown }
  if ratings.any(it => it.limit is none) { return :unknown }
  pressure = try ratings.filter_map(it => it.limit?.pressure).min()
  is_sure = not has_unsound_wall and ratings.all(it => it.doubts.is_empty())
  if is_sure { :exactly(pressure) } else { :at_most(pressure) }
}

// `wall` is the thinnest in the group's box.
pub fn rate(group: Group, wall: Wall, profile: [Station], could_grow: Bool, job: Job) -> Rating? {
  proved require every cell in group.cells { job.grid.has(cell) }
  proved require could_grow or cannot_grow(group.cells, job)
  claim if result is some(rating) {
    follows_the_method(rating, wall, profile, job)
      and are_its_doubts(rating.doubts, group.cells, wall, job)
  } else {
    job.yield_strength is none or job.operating_pressure is none
  }

  (strength, operating) = (try job.yield_strength, try job.operating_pressure)
  found = doubts.about(group, wall, could_grow, job)
  if wall.reading() is some(thinnest) and is_severe(thinnest, job.pipe) {
    return Rating { limit: none, failure: :too_deep, doubts: found }
  }

  basis = Basis { pipe: job.pipe, yield_strength: strength, factor: job.company.safety_factor }
  limit = effective_area.limit(profile, basis)
  is_weak = limit is some(it) and it.pressure < operating
  Rating { limit, failure: if is_weak { :too_weak } else { none }, doubts: found }
}

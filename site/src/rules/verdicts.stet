// Whether each group can stay in service at the operating pressure.
import ./doubts { Doubt }
import ./effective_area { Basis, Limit }
import ./groups { Group }
import ./job { Job }
import ./profiles { Station, Wall }

// The method stops at this loss, in percent of the wall.
pub const severe_loss = 80

pub type Failure = too_deep | too_weak

pub table Verdict | label: Str {
  failed          | "Fails"
  unproven        | "Unproven"
  passed          | "Passes"
}

// A safe pressure as it's reported, for one group or for the weakest of several.
pub type Figure = exactly(Int) | at_most(Int) | unknown

// There's no `limit` if the group is too deep, or has no trusted reading.
pub data Rating { limit: Limit?, failure: Failure?, doubts: List<Doubt> }

pub fn Rating.verdict(self) -> Verdict {
  if @failure is not none { :failed } else if @doubts.is_empty() { :passed } else { :unproven }
}

pub fn Rating.passes(self) -> Bool { @verdict() == :passed }

pub fn Rating.figure(self) -> Figure {
  limit = @limit else return :unknown
  if @doubts.is_empty() { :exactly(limit.pressure) } else { :at_most(limit.pressure) }
}

// The lowest safe pressure of these groups, or none if there aren't any. Unsound wall anywhere on
// the grid could be weaker than all of them.
pub fn lowest(ratings: [Rating], has_unsound_wall: Bool) -> Figure? {
  if ratings.any(it => it.limit is none) { return :unknown }
  pressure = try ratings.filter_map(it => it.limit?.pressure).min()
  is_sure = not has_unsound_wall and ratings.all(it => it.doubts.is_empty())
  if is_sure { :exactly(pressure) } else { :at_most(pressure) }
}

// `wall` is the thinnest in the group's box.
pub fn rate(group: Group, wall: Wall, profile: [Station], is_isolated: Bool, job: Job) -> Rating? {
  (strength, operating) = (try job.yield_strength, try job.operating_pressure)
  found = doubts.about(group, wall, is_isolated, job)
  if wall.reading() is some(thinnest) and job.pipe.loss_percent(thinnest) >= severe_loss {
    return Rating { limit: none, failure: :too_deep, doubts: found }
  }

  basis = Basis { pipe: job.pipe, yield_strength: strength, factor: job.company.safety_factor }
  limit = effective_area.limit(profile, basis)
  is_weak = limit is some(it) and it.pressure < operating
  Rating { limit, failure: if is_weak { :too_weak } else { none }, doubts: found }
}

// Chooses stock sleeves for the selected groups. It covers as many as it can, with the least steel,
// and then with the fewest sleeves.
import ./lengths { PositiveLength, Span }
import ./sleeves {
  Layout, Site, are_in_order, are_landings_of, fit_together, fits, is_on, is_over, is_safe_end,
}

part proofs/planner
part proofs/rivals

// A way to lay one stock length so that it ends on the landing `to`. The sleeve can start anywhere
// from `earliest` to `latest`. It covers `count` of the targets, which together take up `extent`.
data Slot { to: Size, length: Int, earliest: Int, latest: Int, count: Int, extent: Span }

// A plan for the pipe upstream of some landing. The next sleeve can start at `free_from`.
data Draft { slots: List<Slot> = [], covered: Int = 0, steel: Int = 0, free_from: Int }

fn Draft.cost(self) -> (Int, Int, Int) { (-@covered, @steel, @slots.size) }

fn Draft.is_as_good_as(self, other: Draft) -> Bool {
  @free_from <= other.free_from and @cost() <= other.cost()
}

fn Draft.followed_by(self, slot: Slot, clearance: Int) -> Draft? {
  claim if result is some(next) {
    follows(next, self, slot, clearance)
  } else {
    max(slot.earliest, @free_from) > slot.latest
  }

  earliest = max(slot.earliest, @free_from)
  if earliest > slot.latest { return none }
  Draft {
    slots: @slots + [Slot { ..slot, earliest }],
    covered: @covered + slot.count,
    steel: @steel + slot.length,
    free_from: earliest + slot.length + clearance,
  }
}

pub spec fn count_covered(sleeves: [Span], targets: [Span]) -> Int {
  targets.count(target => any sleeve in sleeves { is_over(sleeve, target) })
}

pub spec fn covers_the_most(sleeves: [Span], site: Site, targets: [Span]) -> Bool {
  fit_together(sleeves, site)
    and (every rival: List<Span> {
      if fit_together(rival, site) {
        count_covered(rival, targets) <= count_covered(sleeves, targets)
      }
    })
}

// A sleeve that has room to move is centered on its groups, at a multiple of `tape_step`.
pub fn plan(site: Site, targets: [Span], tape_step: PositiveLength) -> Layout {
  proved require every target in targets { site.corrosion.has(target) }
  claim result.site == site
  claim covers_the_most(result.sleeves, site, targets)

  slots = best_slots(site, targets)
  proposed = centered(slots, site.rules.clearance, tape_step)
  proof the_best_score_covers_the_most(proposed, site, targets)
  var layout = Layout(site)
  for at, sleeve in proposed {
    // None of them is refused.
    invariant layout.site == site and layout.sleeves == proposed[..at]

    _ = layout.add(sleeve)
  }

  layout
}

// Works downstream. A cheaper draft may leave less room for the next sleeve, so each landing keeps
// every draft that no other beats on both cost and room.
fn best_slots(site: Site, targets: [Span]) -> List<Slot> {
  proved require are_groups_of(targets, site)
  claim is_workable(result, site, targets)
  claim every rival: List<Span> {
    if fit_together(rival, site) { score(rival, targets) <= result.sum(slot => slot.count) }
  }

  landings = site.landings()
  var arriving = List.filled(landings.size, List<Draft>())
  var drafts: List<Draft> = [Draft { free_from: site.measured.start }]
  for at, landing in landings {
    invariant arriving.size == landings.size and are_valid(drafts, site, targets)
    invariant every waiting in arriving { are_valid(waiting, site, targets) }

    // No layout that has ended by now beats the drafts, and none with a sleeve under way beats
    // those that wait where it ends.
    invariant keeps_up(drafts, landing_before(at, landings, site), site, targets)
    invariant every to in at..landings.size {
      every from in 0..at {
        awaits(arriving[to], landings[from], landings[to], site, targets)
      }
    }

    spec carried = drafts
    spec arrived = arriving[at]
    drafts.append(replace(edit arriving[at], []))
    drafts = unbeaten(drafts, landing)
    proof arriving_keeps_up(drafts, carried, arrived, at, landings, site, targets)
    send_on(drafts, at, landings, site, targets, edit arriving)
  }

  proof no_rival_is_left(drafts, landings, site, targets)
  best = drafts.min_by(draft => draft.cost()) else panic("one draft is always unbeaten")
  best.slots
}

// Follows each draft by each sleeve that can start on the landing `at`.
fn send_on(
  drafts: [Draft],
  at: Size,
  landings: [Span],
  site: Site,
  targets: [Span],
  edit arriving: List<List<Draft>>,
) {
  proved require are_landings_of(landings, site) and are_valid(drafts, site, targets)
  proved require every waiting in arriving { are_valid(waiting, site, targets) }
  proved require at < landings.size
    and arriving.size == landings.size
    and are_groups_of(targets, site)
  proved require keeps_up(drafts, landings[at], site, targets)
  claim arriving.size == old arriving.size
  claim every waiting in arriving { are_valid(waiting, site, targets) }
  claim every to in 0..arriving.size { has_all(arriving[to], old arriving[to]) }
  claim every to in at + 1..landings.size {
    awaits(arriving[to], landings[at], landings[to], site, targets)
  }

  slots = slots_from(at, landings, site.rules.stock, targets)
  for slot in slots {
    invariant every to in 0..arriving.size { has_all(arriving[to], old arriving[to]) }

    // This is why a draft that takes the slot still fits.
    proof a_slot_is_usable(at, slot, landings, site, targets)
    arriving[slot.to].append(drafts.filter_map(it => it.followed_by(slot, site.rules.clearance)))
  }

  prove every to in at + 1..landings.size {
    awaits(arriving[to], landings[at], landings[to], site, targets)
  } by {
    sending_awaits(arriving[to], drafts, slots, at, to, landings, site, targets)
  }
}

fn unbeaten(take drafts: List<Draft>, landing: Span) -> List<Draft> {
  claim every draft in result {
    any given in old drafts { is_delayed(draft, given, landing) }
  }

  claim outdo(result, old drafts, landing)

  for edit draft in drafts { draft.free_from = max(draft.free_from, landing.start) }
  var kept = List<Draft>()
  for draft in take drafts {
    if kept.any(other => other.is_as_good_as(draft)) { continue }
    kept.retain(other => not draft.is_as_good_as(other))
    kept.push(draft)
  }

  kept
}

fn slots_from(at: Size, landings: [Span], stock: [PositiveLength], targets: [Span]) -> List<Slot> {
  claim every slot in result { is_slot_from(at, slot, landings, stock, targets) }
  claim every to in at + 1..landings.size {
    every length in stock {
      if is_worth_laying(length, landings[at], landings[to], targets) {
        any slot in result { slot.to == to and slot.length == length }
      }
    }
  }

  from = landings[at]
  var slots = List<Slot>()
  for to in at + 1..landings.size {
    for length in stock {
      earliest = max(from.start, landings[to].start - length)
      latest = min(from.end, landings[to].end - length)
      if earliest > latest { continue }
      under =
        targets.filter(target => from.end <= target.start and target.end <= landings[to].start)
      start = under.map(target => target.start).min() else continue
      end = under.map(target => target.end).max() else continue
      slots.push(Slot {
        to,
        length,
        earliest,
        latest,
        count: under.size,
        extent: Span { start, end },
      })
    }
  }

  slots
}

// Each slot's `earliest` leaves room for those upstream, so they're placed from the far end.
fn centered(slots: [Slot], clearance: Int, tape_step: PositiveLength) -> List<Span> {
  proved require leave_room(slots, clearance) and clearance > 0
  claim result.size == slots.size and are_in_order(result, clearance)
  claim every at, slot in slots { is_placed_in(result[at], slot) }

  var placed = List<Span>()
  for slot in reverse slots {
    invariant every back, sleeve in placed { is_placed_in(sleeve, slots[slots.size - 1 - back]) }
    invariant every j in 0..placed.size {
      every i in 0..j { placed[j].end + clearance <= placed[i].start }
    }

    var latest = slot.latest
    if placed.last() is some(next) { latest = min(latest, next.start - clearance - slot.length) }
    ideal = (slot.extent.start + slot.extent.end - slot.length).floor_div(2 * tape_step) * tape_step
    start = ideal.clamp(slot.earliest, latest)
    placed.push(Span { start, end: start + slot.length })
  }

  placed.reversed()
}

// Why a group has no sleeve. A Span is the shortest sleeve that would do, if one were cut for it.
pub type Shortfall = past_grid | too_long(Span) | no_fit(Span) | crowded

// Whether this sleeve would serve, if one could be cut to any length.
pub spec fn would_do(sleeve: Span, target: Span, site: Site) -> Bool {
  is_over(sleeve, target) and is_safe_end(sleeve.start, site) and is_safe_end(sleeve.end, site)
}

pub fn shortfall(site: Site, landings: [Span], target: Span) -> Shortfall {
  proved require are_landings_of(landings, site) and site.corrosion.has(target)
  claim (result == :crowded)
    == (any sleeve: Span { fits(sleeve, site) and is_over(sleeve, target) })
  claim (result == :past_grid) == (every sleeve: Span { not would_do(sleeve, target, site) })
  claim if result is :too_long(needed) | :no_fit(needed) {
    would_do(needed, target, site)
      and (every sleeve: Span {
        if would_do(sleeve, target, site) { is_over(sleeve, needed) }
      })
      and (result is :too_long(_))
        == (every length in site.rules.stock { length < needed.end - needed.start })
  }

  before = landings.find_last_where(landing => landing.end <= target.start) else return :past_grid
  after = landings.first_where(landing => landing.start >= target.end) else return :past_grid
  needed = Span { start: landings[before].end, end: after.start }
  prove would_do(needed, target, site)
  stock = site.rules.stock
  if stock.all(length => length < needed.length()) { return :too_long(needed) }
  for at in reverse 0..=before {
    invariant every tried in at + 1..=before { is_dead_end(tried, landings, stock, target) }

    if stock.all(length => landings[at].end + length < needed.end) { break }
    slots = slots_from(at, landings, stock, [target])
    if not slots.is_empty() {
      spec alone = Span { start: slots[0].earliest, end: slots[0].earliest + slots[0].length }
      prove fits(alone, site) and is_over(alone, target)
      return :crowded
    }
  }

  proof nothing_fits(landings, site, target)
  :no_fit(needed)
}

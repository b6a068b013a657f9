part of planner

// A rival is any list of sleeves that fit together. The search is shown to hold, at each landing,
// a draft that's a match for every rival that has ended by there.

spec fn are_groups_of(targets: [Span], site: Site) -> Bool {
  every target in targets { site.corrosion.has(target) }
}

spec fn score(sleeves: [Span], targets: [Span]) -> Int {
  sleeves.sum(sleeve => count_under(sleeve, targets))
}

// Sleeves don't overlap, so adding up what each covers counts no target twice.
proof fn each_is_covered_once(sleeves: [Span], site: Site, targets: [Span]) {
  require are_in_order(sleeves, site.rules.clearance)
    and (every target in targets { target.start < target.end })
  claim score(sleeves, targets) == count_covered(sleeves, targets)

  if sleeves.size > 0 {
    each_is_covered_once(sleeves[..sleeves.size - 1], site, targets)
  }
}

proof fn the_best_score_covers_the_most(best: [Span], site: Site, targets: [Span]) {
  require fit_together(best, site) and are_groups_of(targets, site)
  require every rival: List<Span> {
    if fit_together(rival, site) { score(rival, targets) <= score(best, targets) }
  }

  claim covers_the_most(best, site, targets)

  each_is_covered_once(best, site, targets)
}

// Whether some draft covers as much as the rival, and leaves as much room from this landing on.
spec fn is_matched(
  rival: [Span],
  drafts: [Draft],
  landing: Span,
  site: Site,
  targets: [Span],
) -> Bool {
  any draft in drafts {
    draft.covered >= score(rival, targets)
      and (draft.free_from <= landing.start
        or (rival.size > 0 and draft.free_from <= rival[rival.size - 1].end + site.rules.clearance))
  }
}

spec fn ends_by(rival: [Span], landing: Span) -> Bool {
  rival.size == 0 or rival[rival.size - 1].end <= landing.end
}

spec fn keeps_up(drafts: [Draft], landing: Span, site: Site, targets: [Span]) -> Bool {
  opaque
  every rival: List<Span> {
    if fit_together(rival, site) and ends_by(rival, landing) {
      is_matched(rival, drafts, landing, site, targets)
    }
  }
}

// Whether a rival's last sleeve runs between these landings, and covers a target.
spec fn ends_between(rival: [Span], from: Span, to: Span, targets: [Span]) -> Bool {
  rival.last() is some(last)
    and is_on(last.start, from)
    and is_on(last.end, to)
    and count_under(last, targets) > 0
}

spec fn awaits(waiting: [Draft], from: Span, to: Span, site: Site, targets: [Span]) -> Bool {
  opaque
  every rival: List<Span> {
    if fit_together(rival, site) and ends_between(rival, from, to, targets) {
      is_matched(rival, waiting, to, site, targets)
    }
  }
}

spec fn has_all(more: [Draft], drafts: [Draft]) -> Bool {
  every draft in drafts { more.has(draft) }
}

proof fn more_still_await(
  more: [Draft],
  waiting: [Draft],
  from: Span,
  to: Span,
  site: Site,
  targets: [Span],
) {
  about has_all(more, waiting), awaits(more, from, to, site, targets)

  require has_all(more, waiting) and awaits(waiting, from, to, site, targets)

  claim awaits(more, from, to, site, targets)
}

// Before the first landing, the search stands at the upstream edge of the grid.
spec fn landing_before(at: Size, landings: [Span], site: Site) -> Span {
  if 0 < at <= landings.size {
    landings[at - 1]
  } else {
    Span { ..site.measured, end: site.measured.start }
  }
}

spec fn outdo(kept: [Draft], drafts: [Draft], landing: Span) -> Bool {
  every draft in drafts {
    any other in kept {
      other.covered >= draft.covered and other.free_from <= max(draft.free_from, landing.start)
    }
  }
}

proof fn dropping_the_last(rival: [Span], site: Site, targets: [Span]) {
  require fit_together(rival, site) and rival.size > 0

  spec rest = rival[..rival.size - 1]
  spec last = rival[rival.size - 1]
  claim fit_together(rest, site) and fits(last, site)
  claim score(rival, targets) == score(rest, targets) + count_under(last, targets)
  claim rest.size == 0 or rest[rest.size - 1].end + site.rules.clearance <= last.start
}

// A sleeve that fits runs from one landing to another, and covers just the targets between them.
proof fn its_landings_decide(
  sleeve: Span,
  from: Size,
  to: Size,
  landings: [Span],
  site: Site,
  targets: [Span],
) {
  require are_landings_of(landings, site) and are_groups_of(targets, site) and fits(sleeve, site)
  require from < landings.size and is_on(sleeve.start, landings[from])
  require to < landings.size and is_on(sleeve.end, landings[to])
  claim count_under(sleeve, targets) == count_between(landings[from], landings[to], targets)
  claim from < to or count_under(sleeve, targets) == 0
}

spec fn has_arrived(
  drafts: [Draft],
  carried: [Draft],
  arrived: [Draft],
  at: Size,
  landings: [Span],
  site: Site,
  targets: [Span],
) -> Bool {
  at < landings.size
    and keeps_up(carried, landing_before(at, landings, site), site, targets)
    and (every from in 0..at { awaits(arrived, landings[from], landings[at], site, targets) })
    and outdo(drafts, carried, landings[at])
    and outdo(drafts, arrived, landings[at])
}

proof fn arriving_keeps_up(
  drafts: [Draft],
  carried: [Draft],
  arrived: [Draft],
  at: Size,
  landings: [Span],
  site: Site,
  targets: [Span],
) {
  require are_landings_of(landings, site) and are_groups_of(targets, site)
  require has_arrived(drafts, carried, arrived, at, landings, site, targets)
  claim keeps_up(drafts, landings[at], site, targets)

  prove every rival: List<Span> {
    if fit_together(rival, site) and ends_by(rival, landings[at]) {
      is_matched(rival, drafts, landings[at], site, targets)
    }
  } by {
    arriving_matches(rival, drafts, carried, arrived, at, landings, site, targets)
  }
}

// A rival ended on an earlier landing, or its last sleeve is useless, or that has just arrived.
proof fn arriving_matches(
  rival: List<Span>,
  drafts: [Draft],
  carried: [Draft],
  arrived: [Draft],
  at: Size,
  landings: [Span],
  site: Site,
  targets: [Span],
) {
  require are_landings_of(landings, site) and are_groups_of(targets, site)
  require has_arrived(drafts, carried, arrived, at, landings, site, targets)
  require fit_together(rival, site) and ends_by(rival, landings[at])
  require rival.size <= Size.max_items()
  claim is_matched(rival, drafts, landings[at], site, targets)

  previous = landing_before(at, landings, site)
  prove sleeves.is_on_any(landings[at].start, landings)
  if not ends_by(rival, previous) {
    last = rival[rival.size - 1]
    if count_under(last, targets) == 0 {
      arriving_matches(
        rival[..rival.size - 1],
        drafts,
        carried,
        arrived,
        at,
        landings,
        site,
        targets,
      )
    } else if landings.find_where(it => is_on(last.start, it)) is some(from) {
      // The search tried these two landings, and counted the same targets between them.
      its_landings_decide(last, from, at, landings, site, targets)
    }
  }
}

spec fn was_sent(waiting: [Draft], drafts: [Draft], slot: Slot, site: Site) -> Bool {
  every draft in drafts {
    if draft.free_from <= slot.latest {
      any next in waiting { follows(next, draft, slot, site.rules.clearance) }
    }
  }
}

// Some draft matched the rival without its last sleeve, and was followed by that sleeve's slot.
proof fn sending_awaits(
  waiting: [Draft],
  drafts: [Draft],
  slots: [Slot],
  at: Size,
  to: Size,
  landings: [Span],
  site: Site,
  targets: [Span],
) {
  require are_landings_of(landings, site)
    and are_groups_of(targets, site)
    and at < to < landings.size
  require keeps_up(drafts, landings[at], site, targets)
  require every slot in slots {
    is_slot_from(at, slot, landings, site.rules.stock, targets)
      and (slot.to != to or was_sent(waiting, drafts, slot, site))
  }

  require every length in site.rules.stock {
    if is_worth_laying(length, landings[at], landings[to], targets) {
      any slot in slots { slot.to == to and slot.length == length }
    }
  }

  claim awaits(waiting, landings[at], landings[to], site, targets)

  prove every rival: List<Span> {
    if fit_together(rival, site) and ends_between(rival, landings[at], landings[to], targets) {
      is_matched(rival, waiting, landings[to], site, targets)
    }
  } by {
    dropping_the_last(rival, site, targets)
  }
}

proof fn no_rival_is_left(drafts: [Draft], landings: [Span], site: Site, targets: [Span]) {
  require are_landings_of(landings, site)
  require keeps_up(drafts, landing_before(landings.size, landings, site), site, targets)
  claim every rival: List<Span> {
    if fit_together(rival, site) {
      any draft in drafts { draft.covered >= score(rival, targets) }
    }
  }
}

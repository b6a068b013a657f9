part of planner

spec fn count_between(from: Span, to: Span, targets: [Span]) -> Int {
  targets.count(target => from.end <= target.start and target.end <= to.start)
}

// Whether this length can run from the one landing to the other, and would cover a target.
spec fn is_worth_laying(length: Int, from: Span, to: Span, targets: [Span]) -> Bool {
  max(from.start, to.start - length) <= min(from.end, to.end - length)
    and count_between(from, to, targets) > 0
}

spec fn is_slot_from(
  at: Size,
  slot: Slot,
  landings: [Span],
  stock: [PositiveLength],
  targets: [Span],
) -> Bool {
  at < slot.to < landings.size
    and (any length in stock { slot.length == length })
    and is_worth_laying(slot.length, landings[at], landings[slot.to], targets)
    and slot.earliest == max(landings[at].start, landings[slot.to].start - slot.length)
    and slot.latest == min(landings[at].end, landings[slot.to].end - slot.length)
    and slot.count == count_between(landings[at], landings[slot.to], targets)
}

spec fn is_dead_end(at: Size, landings: [Span], stock: [PositiveLength], target: Span) -> Bool {
  every to in at + 1..landings.size {
    every length in stock {
      not is_worth_laying(length, landings[at], landings[to], [target])
    }
  }
}

proof fn nothing_fits(landings: [Span], site: Site, target: Span) {
  require are_landings_of(landings, site) and site.corrosion.has(target)
  require every at in 0..landings.size { is_dead_end(at, landings, site.rules.stock, target) }
  claim every sleeve: Span {
    if fits(sleeve, site) { not is_over(sleeve, target) }
  }
}

spec fn is_placed_in(sleeve: Span, slot: Slot) -> Bool {
  slot.earliest <= sleeve.start <= slot.latest and sleeve.end == sleeve.start + slot.length
}

spec fn count_under(sleeve: Span, targets: [Span]) -> Int {
  targets.count(target => is_over(sleeve, target))
}

// Wherever a sleeve is put in this slot, it fits, and covers as many targets as the slot says.
spec fn is_usable(slot: Slot, site: Site, targets: [Span]) -> Bool {
  slot.length > 0
    and (every sleeve: Span {
      if is_placed_in(sleeve, slot) {
        fits(sleeve, site) and count_under(sleeve, targets) >= slot.count
      }
    })
}

// A slot's ends stay on their landings, so a sleeve fits anywhere in it.
proof fn a_slot_is_usable(at: Size, slot: Slot, landings: [Span], site: Site, targets: [Span]) {
  require are_landings_of(landings, site)
    and is_slot_from(at, slot, landings, site.rules.stock, targets)
  claim is_usable(slot, site, targets)
}

spec fn leave_room(slots: [Slot], clearance: Int) -> Bool {
  (every slot in slots { slot.length > 0 and slot.earliest <= slot.latest })
    and (every j in 0..slots.size {
      every i in 0..j {
        slots[i].earliest + slots[i].length + clearance <= slots[j].earliest
      }
    })
}

spec fn is_workable(slots: [Slot], site: Site, targets: [Span]) -> Bool {
  leave_room(slots, site.rules.clearance)
    and (every slot in slots { is_usable(slot, site, targets) })
}

// Whether a draft's slots can all be laid, and its count and its `free_from` agree with them.
spec fn is_valid(draft: Draft, site: Site, targets: [Span]) -> Bool {
  opaque
  is_workable(draft.slots, site, targets)
    and draft.covered == draft.slots.sum(slot => slot.count)
    and (every slot in draft.slots {
      slot.earliest + slot.length + site.rules.clearance <= draft.free_from
    })
}

spec fn are_valid(drafts: [Draft], site: Site, targets: [Span]) -> Bool {
  every draft in drafts { is_valid(draft, site, targets) }
}

spec fn is_delayed(later: Draft, draft: Draft, landing: Span) -> Bool {
  later.slots == draft.slots
    and later.covered == draft.covered
    and later.free_from == max(draft.free_from, landing.start)
}

proof fn delaying_keeps_it_valid(
  later: Draft,
  draft: Draft,
  landing: Span,
  site: Site,
  targets: [Span],
) {
  about is_delayed(later, draft, landing), is_valid(later, site, targets)

  require is_delayed(later, draft, landing) and is_valid(draft, site, targets)

  claim is_valid(later, site, targets)
}

spec fn follows(next: Draft, draft: Draft, slot: Slot, clearance: Int) -> Bool {
  earliest = max(slot.earliest, draft.free_from)
  earliest <= slot.latest
    and next.slots == draft.slots + [Slot { ..slot, earliest }]
    and next.covered == draft.covered + slot.count
    and next.free_from == earliest + slot.length + clearance
}

proof fn following_keeps_it_valid(
  next: Draft,
  draft: Draft,
  slot: Slot,
  clearance: Int,
  site: Site,
  targets: [Span],
) {
  about follows(next, draft, slot, clearance), is_valid(next, site, targets)

  require follows(next, draft, slot, clearance) and clearance == site.rules.clearance
  require is_valid(draft, site, targets) and is_usable(slot, site, targets)

  claim is_valid(next, site, targets)
}

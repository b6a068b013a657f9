part of planner

spec fn count_between(from: Span, to: Span, targets: [Span]) -> Int {
  targets.count(target => from.end <= target.start and target.end <= to.start)
}

// Whether this length can run from the one landing to the other, and would cover a target.
spec fn is_worth_laying(length: Int, from: Span, to: Span, targets: [Span]) -> Bool {
  max(from.start, to.start - length) <= min(from.end, to.end - length)
    and count_between(from, to, targets) > 0
}

spec fn is_slot_from(
  at: Size,
  slot: Slot,
  landings: [Span],
  stock: [PositiveLength],
  targets: [Span],
) -> Bool {
  at < slot.to < landings.size
    and (any length in stock { slot.length == length })
    and is_worth_laying(slot.length, landings[at], landings[slot.to], targets)
    and slot.earliest == max(landings[at].start, landings[slot.to].start - slot.length)
    and slot.latest == min(landings[at].end, landings[slot.to].end - slot.length)
    and slot.count == count_between(landings[at], landings[slot.to], targets)
}

spec fn is_dead_end(at: Size, landings: [Span], stock: [PositiveLength], target: Span) -> Bool {
  every to in at + 1..landings.size {
    every length in stock {
      not is_worth_laying(length, landings[at], landings[to], [target])
    }
  }
}

proof fn nothing_fits(landings: [Span], site: Site, target: Span) {
  require are_landings_of(landings, site) and site.corrosion.has(target)
  require every at in 0..landings.size { is_dead_end(at, landings, site.rules.stock, target) }
  claim every sleeve: Span {
    if fits(sleeve, site) { not is_over(sleeve, target) }
  } by {
    if landings.find_where(it => is_on(sleeve.start, it)) is some(at)
        and landings.find_where(it => is_on(sleeve.end, it)) is some(to) {
      prove is_dead_end(at, landings, site.rules.stock, target)
      prove not is_worth_laying(sleeve.end - sleeve.start, landings[at], landings[to], [target])
    }
  }
}

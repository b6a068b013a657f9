// Where a sleeve may go. A sleeve wraps the whole pipe, so only distances along it matter.
import json { Json }
import ./lengths { Length, PositiveLength, Span }

// `margin` is the least distance from a sleeve's end to corrosion. `clearance` is the least to a
// weld, and so also to the welded end of the next sleeve.
pub data SleeveRules is Json {
  margin: Length,
  clearance: PositiveLength,
  stock: List<PositiveLength>,
}

// `corrosion` has every group, whether or not it's selected. Nothing is known of the pipe outside
// `measured`, or in the `unread` columns, which have no readings at all. A weld could be there, so
// they're given a weld's clearance. So are the `unsound` columns, where a crew could burn through.
pub data Site {
  measured: Span,
  unread: List<Span> = [],
  unsound: List<Span> = [],
  welds: List<Span>,
  corrosion: List<Span>,
  rules: SleeveRules,
}
  where measured.start < measured.end
    and unread.all(gap => gap.start < gap.end)
    and unsound.all(flaw => flaw.start < flaw.end)
    and welds.all(weld => weld.start < weld.end)
    and corrosion.all(group => group.start < group.end)

pub spec fn is_safe_end(position: Int, site: Site) -> Bool {
  (clearance, margin) = (site.rules.clearance, site.rules.margin)
  site.measured.start + clearance <= position <= site.measured.end - clearance
    and not (any gap in site.unread { gap.start - clearance < position < gap.end + clearance })
    and not (any flaw in site.unsound { flaw.start - clearance < position < flaw.end + clearance })
    and not (any weld in site.welds { weld.start - clearance < position < weld.end + clearance })
    and not (any group in site.corrosion { group.start - margin < position < group.end + margin })
}

pub spec fn is_on(position: Int, span: Span) -> Bool { span.start <= position <= span.end }

pub spec fn is_over(sleeve: Span, part: Span) -> Bool {
  sleeve.start <= part.start and part.end <= sleeve.end
}

// Whether this sleeve could be laid, if it were the only one.
pub spec fn fits(sleeve: Span, site: Site) -> Bool {
  (any length in site.rules.stock { sleeve.end - sleeve.start == length })
    and is_safe_end(sleeve.start, site)
    and is_safe_end(sleeve.end, site)
}

fn is_clear(position: Int, obstacles: [Span], distance: Int) -> Bool {
  obstacles.all(it => position <= it.start - distance or it.end + distance <= position)
}

pub fn Site.can_end_at(self, position: Int) -> Bool {
  claim result == is_safe_end(position, self)

  @measured.start + @rules.clearance <= position <= @measured.end - @rules.clearance
    and is_clear(position, @unread, @rules.clearance)
    and is_clear(position, @unsound, @rules.clearance)
    and is_clear(position, @welds, @rules.clearance)
    and is_clear(position, @corrosion, @rules.margin)
}

pub spec fn are_in_order(spans: [Span], spare: Int) -> Bool {
  (every span in spans { span.start <= span.end })
    and (every j in 0..spans.size {
      every i in 0..j { spans[i].end + spare <= spans[j].start }
    })
}

pub spec fn fit_together(sleeves: [Span], site: Site) -> Bool {
  (every sleeve in sleeves { fits(sleeve, site) }) and are_in_order(sleeves, site.rules.clearance)
}

pub spec fn is_on_any(position: Int, spans: [Span]) -> Bool {
  any span in spans { is_on(position, span) }
}

pub spec fn are_landings_of(landings: [Span], site: Site) -> Bool {
  are_in_order(landings, 1)
    and (every position: Int { is_on_any(position, landings) == is_safe_end(position, site) })
    and (every group in site.corrosion { are_beside(landings, group) })
}

pub spec fn are_beside(spans: [Span], part: Span) -> Bool {
  every span in spans { span.end <= part.start or part.end <= span.start }
}

// The stretches where a sleeve can end, from upstream to downstream.
pub fn Site.landings(self) -> List<Span> {
  claim are_landings_of(result, self)

  inner = @measured.widened(-@rules.clearance)
  var landings: List<Span> = if inner.start <= inner.end { [inner] } else { [] }
  for gap in @unread { landings = without(landings, gap.widened(@rules.clearance)) }
  for flaw in @unsound { landings = without(landings, flaw.widened(@rules.clearance)) }
  for weld in @welds { landings = without(landings, weld.widened(@rules.clearance)) }
  for group in @corrosion { landings = without(landings, group.widened(@rules.margin)) }
  landings
}

fn without(spans: [Span], gap: Span) -> List<Span> {
  proved require are_in_order(spans, 1) and gap.start < gap.end
  claim are_in_order(result, 1) and are_beside(result, gap)
  claim every piece in result {
    any span in spans { is_over(span, piece) }
  }

  claim every position: Int {
    is_on_any(position, result)
      == (is_on_any(position, spans) and not (gap.start < position < gap.end))
  }

  var left = List<Span>()
  for span in spans {
    if span.start <= gap.start { left.push(Span { ..span, end: min(span.end, gap.start) }) }
    if gap.end <= span.end { left.push(Span { ..span, start: max(span.start, gap.end) }) }
  }

  left
}

// The sleeves that are proposed. Only `add` can put one here, whatever planned it.
pub type Layout { pub readonly site: Site, pub readonly sleeves: List<Span> }
  // Each is a stock length, well within the pipe that was measured.
  claim every sleeve in @sleeves {
    (any length in @site.rules.stock { sleeve.end - sleeve.start == length })
      and @site.measured.start + @site.rules.clearance <= sleeve.start
      and sleeve.end + @site.rules.clearance <= @site.measured.end
  }
  // Neither end is on a weld, or even at its edge.
  claim every sleeve in @sleeves {
    every weld in @site.welds {
      not (weld.start <= sleeve.start <= weld.end) and not (weld.start <= sleeve.end <= weld.end)
    }
  }
  // A weld is either well under a sleeve or well away from it, and so is a group.
  claim every sleeve in @sleeves {
    every weld in @site.welds { covers_or_avoids(sleeve, weld, @site.rules.clearance) }
  }
  claim every sleeve in @sleeves {
    every group in @site.corrosion { covers_or_avoids(sleeve, group, @site.rules.margin) }
  }
  // They're in order, with room to weld between them.
  claim every j in 0..@sleeves.size {
    every i in 0..j { @sleeves[i].end + @site.rules.clearance <= @sleeves[j].start }
  }

pub spec fn covers_or_avoids(sleeve: Span, part: Span, spare: Int) -> Bool {
  (sleeve.start + spare <= part.start and part.end + spare <= sleeve.end)
    or sleeve.end + spare <= part.start
    or part.end + spare <= sleeve.start
}

pub fn Layout.new(take site: Site) -> Layout { Layout { site, sleeves: [] } }

// Adds a sleeve downstream of the others. Returns false if it would break a rule.
pub fn Layout.add(edit self, sleeve: Span) -> Bool {
  claim @site == old @site
  claim @sleeves == if result { old @sleeves + [sleeve] } else { old @sleeves }
  claim result
    == (fits(sleeve, @site)
      and (every other in old @sleeves { other.end + @site.rules.clearance <= sleeve.start }))

  if not @site.rules.stock.any(length => length == sleeve.length()) { return false }
  if not @site.can_end_at(sleeve.start) or not @site.can_end_at(sleeve.end) { return false }
  if @sleeves.any(other => other.end + @site.rules.clearance > sleeve.start) { return false }
  @sleeves.push(sleeve)
  true
}

// The position of the sleeve that covers this group, with the margin at both ends.
pub fn Layout.sleeve_over(self, group: Span) -> Size? {
  claim if result is some(at) {
    group.start - @sleeves[at].start >= @site.rules.margin
      and @sleeves[at].end - group.end >= @site.rules.margin
  }

  // A group is never left half covered.
  claim if result is none and @site.corrosion.has(group) {
    every sleeve in @sleeves { sleeve.end <= group.start or group.end <= sleeve.start }
  }

  @sleeves.find_where(sleeve => sleeve.contains(group.widened(@site.rules.margin)))
}

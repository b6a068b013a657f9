// Where a sleeve may go. A sleeve wraps the whole pipe, so only distances along it matter.
import json { Json }
import ./lengths { Length, PositiveLength, Span }

// `margin` is the least distance from a sleeve's end to corrosion. `clearance` is the least to a
// weld, and so also to the welded end of the next sleeve.
pub data SleeveRules is Json {
  margin: Length,
  clearance: PositiveLength,
  stock: List<PositiveLength>,
}

// `corrosion` has every group, whether or not it's selected. Nothing is known of the pipe outside
// `measured`, so no sleeve may end there.
pub data Site { measured: Span, welds: List<Span>, corrosion: List<Span>, rules: SleeveRules }

fn is_clear(position: Int, obstacles: [Span], distance: Int) -> Bool {
  obstacles.all(it => position <= it.start - distance or it.end + distance <= position)
}

pub fn Site.can_end_at(self, position: Int) -> Bool {
  @measured.start <= position <= @measured.end
    and is_clear(position, @welds, @rules.clearance)
    and is_clear(position, @corrosion, @rules.margin)
}

// The stretches where a sleeve can end, from upstream to downstream.
pub fn Site.landings(self) -> List<Span> {
  var landings: List<Span> = [@measured]
  for weld in @welds { landings = without(landings, weld.widened(@rules.clearance)) }
  for group in @corrosion { landings = without(landings, group.widened(@rules.margin)) }
  landings
}

fn without(spans: [Span], gap: Span) -> List<Span> {
  var left = List<Span>()
  for span in spans {
    if span.start <= gap.start { left.push(Span { ..span, end: min(span.end, gap.start) }) }
    if gap.end <= span.end { left.push(Span { ..span, start: max(span.start, gap.end) }) }
  }

  left
}

// The sleeves that are proposed. Only `add` can put one here, whatever planned it.
pub type Layout { pub readonly site: Site, pub readonly sleeves: List<Span> }
  // Each is a stock length, on pipe that was measured.
  claim every sleeve in @sleeves {
    (any length in @site.rules.stock { sleeve.end - sleeve.start == length })
      and @site.measured.start <= sleeve.start
      and sleeve.end <= @site.measured.end
  }
  // Neither end is on a weld, or even at its edge.
  claim every sleeve in @sleeves {
    every weld in @site.welds {
      not (weld.start <= sleeve.start <= weld.end) and not (weld.start <= sleeve.end <= weld.end)
    }
  }
  // A weld is either well under a sleeve or well away from it, and so is a group.
  claim every sleeve in @sleeves {
    every weld in @site.welds { covers_or_avoids(sleeve, weld, @site.rules.clearance) }
  }
  claim every sleeve in @sleeves {
    every group in @site.corrosion { covers_or_avoids(sleeve, group, @site.rules.margin) }
  }
  // They're in order, with room to weld between them.
  claim every j in 0..@sleeves.size {
    every i in 0..j { @sleeves[i].end + @site.rules.clearance <= @sleeves[j].start }
  }

pub spec fn covers_or_avoids(sleeve: Span, part: Span, spare: Int) -> Bool {
  (sleeve.start + spare <= part.start and part.end + spare <= sleeve.end)
    or sleeve.end + spare <= part.start
    or part.end + spare <= sleeve.start
}

pub fn Layout.new(take site: Site) -> Layout { Layout { site, sleeves: [] } }

// Adds a sleeve downstream of the others. Returns false if it would break a rule.
pub fn Layout.add(edit self, sleeve: Span) -> Bool {
  claim @site == old @site
  claim @sleeves == if result { old @sleeves + [sleeve] } else { old @sleeves }

  if not @site.rules.stock.any(length => length == sleeve.length()) { return false }
  if not @site.can_end_at(sleeve.start) or not @site.can_end_at(sleeve.end) { return false }
  if @sleeves.any(other => other.end + @site.rules.clearance > sleeve.start) { return false }
  @sleeves.push(sleeve)
  true
}

// The position of the sleeve that covers this group, with the margin at both ends.
pub fn Layout.sleeve_over(self, group: Span) -> Size? {
  claim if result is some(at) {
    group.start - @sleeves[at].start >= @site.rules.margin
      and @sleeves[at].end - group.end >= @site.rules.margin
  }

  // A group is never left half covered.
  claim if result is none and @site.corrosion.has(group) {
    every sleeve in @sleeves { sleeve.end <= group.start or group.end <= sleeve.start }
  }

  @sleeves.find_where(sleeve => sleeve.contains(group.widened(@site.rules.margin)))
}

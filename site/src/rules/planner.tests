import ./sleeves { SleeveRules }

fn span(start: Int, end: Int) -> Span { Span { start, end } }

fn dig(corrosion: List<Span>, welds: List<Span>, stock: List<PositiveLength>) -> Site {
  Site {
    measured: span(0, 200),
    welds,
    corrosion,
    rules: SleeveRules { margin: 5, clearance: 3, stock },
  }
}

fn sleeves_for(site: Site) -> List<Span> { plan(site, site.corrosion, 1).sleeves }

fn why_not(site: Site) -> Shortfall { shortfall(site, site.landings(), site.corrosion[0]) }

test "the shortest sleeve that fits is centered, on a mark of the tape" {
  site = dig([span(50, 64)], [], [60, 20, 30])
  expect sleeves_for(site) == [span(42, 72)]
  expect plan(site, site.corrosion, 5).sleeves == [span(40, 70)]
  expect plan(site, [], 1).sleeves == []
}

test "a sleeve slides clear of a weld, or else bridges it" {
  expect sleeves_for(dig([span(50, 60)], [span(69, 72)], [30])) == [span(36, 66)]
  expect sleeves_for(dig([span(50, 60)], [span(66, 75)], [30, 40])) == [span(38, 78)]
}

test "groups share a sleeve unless two take less steel" {
  pair: List<Span> = [span(50, 60), span(80, 90)]
  expect sleeves_for(dig(pair, [], [20, 50])) == [span(45, 65), span(75, 95)]
  expect sleeves_for(dig(pair, [], [25, 50])) == [span(45, 95)]
}

test "a sleeve doesn't end in a group that isn't selected" {
  site = dig([span(50, 60), span(64, 80)], [], [20, 40])
  expect plan(site, [span(50, 60)], 1).sleeves == [span(45, 85)]
}

test "a longer sleeve is used if the cheaper one would crowd out the next" {
  // Alone, the first group would take 45 to 75, and the second's sleeve has to start by 76.
  site = dig([span(50, 60), span(81, 91)], [span(33, 42)], [30, 40])
  expect sleeves_for(site) == [span(28, 68), span(71, 101)]
}

expect why_not(dig([span(4, 10)], [], [30])) == :past_grid
expect why_not(dig([span(50, 60)], [span(0, 200)], [30])) == :past_grid
expect why_not(dig([span(50, 80)], [], [30])) == :too_long(span(45, 85))
expect why_not(dig([span(50, 60)], [span(20, 42), span(68, 90)], [30])) == :no_fit(span(45, 65))
expect why_not(dig([span(50, 60), span(71, 81)], [], [20])) == :crowded

type Place = Int where 0 <= it <= 36
type Width = Int where 1 <= it <= 3
type Stock = Int where 3 <= it <= 18

// The slow way: at every whole position, try every length, or else no sleeve.
fn model_cost(site: Site, targets: [Span]) -> (Int, Int, Int) {
  var best_from = List.filled(50, (0, 0, 0))
  for start in reverse 0..=40 {
    best_from[start] = best_from[start + 1]
    for length in site.rules.stock {
      end = start + length
      if not site.can_end_at(start) or not site.can_end_at(end) { continue }
      count = targets.count(target => start <= target.start and target.end <= end)
      rest = best_from[end + site.rules.clearance]
      cost = (rest.0 - count, rest.1 + length, rest.2 + 1)
      if cost < best_from[start] { best_from[start] = cost }
    }
  }

  best_from[0]
}

test "no layout covers more, or as much for less" (
  groups: List<(Place, Width, Bool)>,
  welds: List<Place>,
  stock: (Stock, Stock),
  margin: Width,
  clearance: Width,
) {
  few = groups[..min(groups.size, 6)]
  site = Site {
    measured: span(0, 40),
    welds: welds[..min(welds.size, 2)].map(place => span(place, place + 1)),
    corrosion: few.map(((place, width, _)) => span(place, place + width)),
    rules: SleeveRules { margin: margin - 1, clearance, stock: [stock.0, stock.1] },
  }

  targets = few.filter(group => group.2).map(((place, width, _)) => span(place, place + width))
  layout = plan(site, targets, 2)
  covered = targets.count(target => layout.sleeve_over(target) is not none)
  steel = layout.sleeves.sum(sleeve => sleeve.length())
  expect (-covered, steel, Int(layout.sleeves.size)) == model_cost(site, targets)
}

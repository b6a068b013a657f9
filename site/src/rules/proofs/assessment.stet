part of assessment

// Counting cells against the reach comes to the same as measuring the pipe against the distances.
pub proof fn reach_is_the_distances(a: [Cell], b: [Cell], job: Job) {
  claim groups.are_in_reach(a, b, reach(job)) == qualify(a, b, job)
}

proof fn merged_by_the_distances(found: [Group], job: Job) {
  require groups.is_settled(found, reach(job))
  require every group in found { groups.is_forced(group, reach(job)) }
  claim every i, a in found {
    every j, b in found { i == j or not qualify(a.cells, b.cells, job) }
  } by {
    reach_is_the_distances(a.cells, b.cells, job)
  }

  claim every group in found { belong_together(group.cells, job) }
}

proof fn touching_qualifies(a: [Cell], b: [Cell], job: Job) {
  claim if touch(a, b, job) { qualify(a, b, job) }
}

// Whether a site has just this job's grid, unsound wall, welds, groups and rules.
spec fn stands_for(site: Site, job: Job, found: [Group]) -> Bool {
  site.rules == job.company.sleeves
    and site.measured == job.pipe.span(0, job.grid.columns - 1)
    and (every column: grid.Column {
      if grid.is_unread(column, job.grid.value) { site.unread.has(job.pipe.span(column, column)) }
    })
    and (every gap in site.unread {
      any column: grid.Column {
        grid.is_unread(column, job.grid.value) and gap == job.pipe.span(column, column)
      }
    })
    and (every column: grid.Column {
      if has_unsound_cell(column, job) { site.unsound.has(job.pipe.span(column, column)) }
    })
    and (every flaw in site.unsound {
      any column: grid.Column {
        has_unsound_cell(column, job) and flaw == job.pipe.span(column, column)
      }
    })
    and (every cell: Cell {
      if is_welded(cell, job) { site.welds.has(job.pipe.span(cell.column, cell.column)) }
    })
    and (every weld in site.welds {
      any cell: Cell {
        is_welded(cell, job) and weld == job.pipe.span(cell.column, cell.column)
      }
    })
    and site.corrosion.size == found.size
    and (every at, group in found { site.corrosion[at] == span_of(group, job) })
}

spec fn have_the_same_cells(features: [Feature], found: [Group]) -> Bool {
  features.size == found.size and (every at, group in found { features[at].cells == group.cells })
}

// What the planner takes to fit on the site is just what a crew could lay on the job's pipe.
proof fn fitting_is_laying(
  sleeve: Span,
  site: Site,
  job: Job,
  found: [Group],
  features: [Feature],
) {
  require stands_for(site, job, found) and have_the_same_cells(features, found)
  claim fits(sleeve, site) == can_be_laid(sleeve, features, job)
  claim if fits(sleeve, site) {
    every group in found {
      is_over(sleeve, span_of(group, job)) == covers(sleeve, group.cells, job)
    }
  }
}

spec fn is_crowded_just_if_one_fits(repair: Repair, span: Span, site: Site) -> Bool {
  if repair is :unmet(reason) {
    (reason == :crowded) == (any sleeve: Span { fits(sleeve, site) and is_over(sleeve, span) })
  }
}

proof fn reasons_are_fair(site: Site, job: Job, found: [Group], features: [Feature]) {
  require stands_for(site, job, found) and have_the_same_cells(features, found)
  require every at, group in found {
    is_crowded_just_if_one_fits(features[at].repair, span_of(group, job), site)
  }

  claim every at, feature in features { gives_a_fair_reason(feature, features, job) } by {
    prove every sleeve: Span {
      (fits(sleeve, site) and is_over(sleeve, span_of(found[at], job)))
        == (can_be_laid(sleeve, features, job) and covers(sleeve, feature.cells, job))
    } by {
      fitting_is_laying(sleeve, site, job, found, features)
    }
  }
}

spec fn asks_for_what_would_do(repair: Repair, span: Span, site: Site) -> Bool {
  if repair is :unmet(:too_long(needed)) | :unmet(:no_fit(needed)) {
    planner.would_do(needed, span, site)
  }
}

proof fn lengths_are_safe(site: Site, job: Job, found: [Group], features: [Feature]) {
  require stands_for(site, job, found) and have_the_same_cells(features, found)
  require every at, group in found {
    asks_for_what_would_do(features[at].repair, span_of(group, job), site)
  }

  claim every feature in features { asks_for_a_safe_sleeve(feature, features, job) }
}

spec fn ticked_spans(found: [Group], job: Job) -> [Span] {
  found.filter(group => is_selected(group, job)).map(group => span_of(group, job))
}

// The planner's count of its targets is the engineer's count of her ticked groups.
proof fn the_counts_agree(laid: [Span], job: Job, found: [Group], features: [Feature]) {
  require have_the_same_cells(features, found)
  require every sleeve in laid {
    every group in found {
      is_over(sleeve, span_of(group, job)) == covers(sleeve, group.cells, job)
    }
  }

  claim planner.count_covered(laid, ticked_spans(found, job)) == count_served(laid, features, job)

  if found.size > 0 {
    the_counts_agree(laid, job, found[..found.size - 1], features[..found.size - 1])
  }
}

proof fn a_layout_means_the_same(
  laid: [Span],
  site: Site,
  job: Job,
  found: [Group],
  features: [Feature],
) {
  require stands_for(site, job, found) and have_the_same_cells(features, found)
  claim fit_together(laid, site) == can_all_be_laid(laid, features, job)
  claim if fit_together(laid, site) {
    planner.count_covered(laid, ticked_spans(found, job)) == count_served(laid, features, job)
  }

  prove every sleeve in laid { fits(sleeve, site) == can_be_laid(sleeve, features, job) } by {
    fitting_is_laying(sleeve, site, job, found, features)
  }

  if fit_together(laid, site) { the_counts_agree(laid, job, found, features) }
}

proof fn no_rival_serves_more(layout: Layout, job: Job, found: [Group], features: [Feature]) {
  require stands_for(layout.site, job, found) and have_the_same_cells(features, found)
  require planner.covers_the_most(layout.sleeves, layout.site, ticked_spans(found, job))
  claim can_all_be_laid(layout.sleeves, features, job)
  claim every rival: List<Span> {
    if can_all_be_laid(rival, features, job) {
      count_served(rival, features, job) <= count_served(layout.sleeves, features, job)
    }
  } by {
    a_layout_means_the_same(rival, layout.site, job, found, features)
  }

  a_layout_means_the_same(layout.sleeves, layout.site, job, found, features)
}

proof fn an_exact_wall_has_a_run(box: Footprint, measure: Measure, profile: [Station], job: Job) {
  spec (readings, doubted) = (job.grid.value, job.marks.doubtful)

  require profiles.is_true_of(measure, box, readings, doubted), profile.size > 0
  require profiles.is_true_of(
    profile[0].measure,
    Footprint { ..box, last: box.first },
    readings,
    doubted,
  )

  claim if measure.wall is :exactly(_) { profile[0].measure.wall.reading() is not none }
}

// The unrolled grid, under a side view of the pipe at the same scale.
import ../drawing/scales { percent }
import ../drawing/shapes
import ../rules/assessment { Assessment, Feature, sleeve_name }
import ../rules/grid { Grid }
import ../rules/job { Job }
import ../rules/lengths { Span }
import ../rules/pipe { Pipe, clock }

// Each figure is an element, and more than this would make the map sluggish.
const max_figures = 6000

// The children lie over the grid. `current` is the number of a group to highlight.
pub view PatchMap(
  job: Job,
  found: Assessment,
  children: view(),
  current: Int? = none,
  zoom: Int = 1,
) {
  live whole = job.pipe.span(0, job.grid.columns - 1)

  // The map is to scale, unless that would make it too tall for a screen.
  live aspect = max(F64(@whole.length()) / F64(job.pipe.circumference()), 2.3)

  <div
    class="map"
    class.zoomed={zoom > 1}
    style.width="{zoom * 100}%"
    style.min-width="{zoom * 40}rem"
  >
    <SideView found={found} whole={@whole}/>
    <div class="clock" aria-hidden="true">
      for quarter in 0..=4 {
        <span style.top="{quarter * 25}%">{clock(quarter, 4)}</span>
      }
    </div>
    <div class="unrolled" style.aspect-ratio="{@aspect}">
      <svg
        viewBox="0 0 {job.grid.columns} {job.grid.rows}"
        preserveAspectRatio="none"
        role="img"
        aria-label="Wall loss on the unrolled pipe"
      >
        <Readings grid={job.grid.value} pipe={job.pipe}/>
        if job.grid.columns <= 160 * zoom and job.grid.rows <= 70 * zoom {
          <path class="mesh" d={shapes.mesh(job.grid.columns, job.grid.rows)}/>
        }
        <Paint job={job}/>
        for feature in found.features {
          if feature.rating is some(rating) and not rating.passes() {
            <g class="flagged" class.unproven={rating.verdict() == :unproven}>
              <path class="halo" d={shapes.frame(feature.footprint)}/>
              <path class="border" d={shapes.frame(feature.footprint)}/>
            </g>
          }
          <path
            class="frame"
            class.current={feature.number == current}
            d={shapes.frame(feature.footprint)}
          />
        }
      </svg>
      if has_room_for_figures(job.grid.value, @aspect, zoom) {
        <Figures grid={job.grid.value} pipe={job.pipe}/>
      }
      for at, sleeve in found.sleeves key at {
        <Stretch class="sleeve-shadow" span={sleeve} whole={@whole}/>
      }
      for feature in found.features {
        <Tag feature={feature} whole={@whole} is_current={feature.number == current}/>
      }
      children()
    </div>
    <div class="ruler" aria-hidden="true">
      for tick in scales.ticks(@whole, 12 * zoom) {
        <span style.left="{percent(tick, @whole)}%">{lengths.write(tick)}</span>
      }
    </div>
  </div>
}

pub view Thumbnail(grid: Grid, pipe: Pipe) {
  <svg
    class="thumbnail"
    viewBox="0 0 {grid.columns} {grid.rows}"
    preserveAspectRatio="none"
    aria-hidden="true"
  >
    <Readings grid={grid} pipe={pipe}/>
  </svg>
}

view Readings(grid: Grid, pipe: Pipe) {
  live missing = grid.cells().filter(cell => grid.reading(cell) is none)

  <g class="readings">
    for shade, path in shapes.shades(grid, pipe) key shade {
      <path class="shade-{shade}" d={path}/>
    }
    <path class="missing" d={shapes.squares(@missing)}/>
  </g>
  <path class="missing-cross" d={shapes.crosses(@missing)}/>
}

fn has_room_for_figures(grid: Grid, aspect: F64, zoom: Int) -> Bool {
  grid.readings.size <= max_figures
    and grid.columns <= 48 * zoom
    and F64(grid.rows) * aspect <= F64(72 * zoom)
}

// Each reading, written in its cell at a size that fits the longest.
view Figures(grid: Grid, pipe: Pipe) {
  live texts = grid.readings.map(reading => reading.map(it => lengths.write(it)) else "")
  live longest = @texts.map(text => text.size).max() else 0

  <div
    class="figures"
    aria-hidden="true"
    style.--columns="{grid.columns}"
    style.--rows="{grid.rows}"
    style.--digits="{@longest}"
  >
    for at, text in @texts key at {
      <span class.deep={grid.readings[at] is some(it) and shapes.shade_of(it, pipe) >= 6}>
        {text}
      </span>
    }
  </div>
}

view Paint(job: Job) {
  <path class="weld" d={shapes.squares(job.marks.weld.keys())}/>
  <path class="long-seam" d={shapes.rails(job.marks.long_seam.keys())}/>
  <path class="hatching" d={shapes.hatching(job.marks.corrosion.keys())}/>
  <path class="corrosion" d={shapes.outline(job.marks.corrosion, job.grid.rows)}/>
  <path class="doubtful" d={shapes.diamonds(job.marks.doubtful.keys())}/>
}

view Tag(feature: Feature, whole: Span, is_current: Bool) {
  arc = feature.footprint.arc
  left = percent(feature.span.start, whole)
  is_uncovered = feature.repair is :unmet(_)
  verdict = match feature.rating?.verdict() {
    some(:failed) => " fails"
    some(:unproven) => " unproven"
    else => ""
  }

  is_flagged = not verdict.is_empty()

  <span
    class="tag"
    class.current={is_current}
    class.uncovered={is_uncovered}
    class.flagged={is_flagged}
    class.at-end={left > if is_flagged and is_uncovered { 78.0 } else { 88.0 }}
    style.left="{left}%"
    style.top="{percent(arc.top, Span { start: 0, end: arc.rows })}%"
  >
    "{feature.name()}{verdict}"
    if is_uncovered and is_flagged { "," }
    if is_uncovered { " not covered" }
  </span>
  if arc.crosses_top_seam() {
    <span class="tag continued" class.current={is_current} style.left="{left}%">
      "{feature.name()} cont."
    </span>
  }
}

view SideView(found: Assessment, whole: Span) {
  <div
    class="side-view"
    role="img"
    aria-label="The pipe from the side, with {found.sleeves.size.with_noun("sleeve", "sleeves")}"
  >
    for feature in found.features {
      <Stretch class="rust" span={feature.span} whole={whole}/>
    }
    for at, weld in found.welds key at { <Stretch class="bead" span={weld} whole={whole}/> }
    for at, sleeve in found.sleeves key at {
      <Stretch class="sleeve" span={sleeve} whole={whole}>
        <span>"{sleeve_name(at)} · {lengths.write(sleeve.length())}"</span>
      </Stretch>
    }
  </div>
}

view Stretch(span: Span, whole: Span, children: view(), ...div) {
  <div
    style.left="{percent(span.start, whole)}%"
    style.right="{100.0 - percent(span.end, whole)}%"
    ...
  >
    children()
  </div>
}

pub view Legend(job: Job) {
  <div class="legend">
    <div class="ramp">
      "Wall loss, %"
      <ol>
        for shade in 0..shapes.shade_count { <li class="shade-{shade}">"{shade * 10}"</li> }
      </ol>
    </div>
    <span><i class="key-corrosion"></i>"Corrosion"</span>
    <span><i class="key-group"></i>"Group"</span>
    if job.can_be_rated() {
      <span><i class="key-fails"></i>"Fails"</span>
      <span><i class="key-unproven"></i>"Unproven"</span>
    }
    <span><i class="key-weld"></i>"Weld"</span>
    <span><i class="key-long-seam"></i>"Long seam"</span>
    <span><i class="key-doubtful"></i>"Doubtful"</span>
    <span><i class="key-missing" aria-hidden="true">"×"</i>"Missing"</span>
    <span class="end">"Distance in {job.pipe.unit.symbol}, downstream →"</span>
  </div>
}

// A group's depth profile, beside a cut through the pipe at its worst column.
import ../drawing/plots
import ../drawing/scales { percent }
import ../drawing/shapes
import ../rules/assessment { Feature }
import ../rules/grid { Cell, Column }
import ../rules/job { Job }
import ../rules/lengths { Span }
import ../rules/pipe { Pipe }
import ../rules/wording

// The cross-section's wall is drawn far thicker than it is, so that a loss can be seen.
const bore_radius = 50.0
const drawn_wall = 25.0

pub view Profile(feature: Feature, job: Job) {
  wall = feature.measure.wall
  worst = feature.profile.first_where(station => station.measure.worst() == feature.measure.worst())

  <figure class="profile">
    <figcaption>
      <strong>{feature.name()}</strong>
      " Thinnest: {wording.thickness(wall, job.pipe.unit)} · Loss: {wording.loss(wall, job.pipe)}"
      if feature.measure.thinner_doubtful is some(reading) {
        " · Doubtful: {job.pipe.unit.show(reading)}"
      }
      if feature.rating is some(rating) {
        " · Safe pressure: {wording.safe_pressure(rating, job.pipe.unit)}"
      }
      if weakest_run(feature, job.pipe) is some(run) { ", set by {job.pipe.unit.show_span(run)}" }
    </figcaption>
    <div class="drawings">
      <Plot feature={feature} pipe={job.pipe}/>
      if worst is some(station) { <CrossSection column={station.column} job={job}/> }
    </div>
  </figure>
}

fn weakest_run(feature: Feature, pipe: Pipe) -> Span? {
  limit = try feature.rating?.limit
  pipe.span(limit.first, limit.last)
}

view Plot(feature: Feature, pipe: Pipe) {
  profile = feature.profile
  readings = profile.filter_map(it => it.measure.wall.reading() else it.measure.thinner_doubtful)
  height = Span { start: 0, end: max(readings.max() else 0, pipe.wall) }

  <div class="plot" role="img" aria-label="The thinnest reading in each column of {feature.name()}">
    for tick in scales.ticks(height, 5) {
      <span class="level" style.bottom="{percent(tick, height)}%">
        <span>{lengths.write(tick)}</span>
      </span>
    }
    for tick in scales.ticks(feature.span, 6) {
      <span class="distance" style.left="{percent(tick, feature.span)}%">
        {lengths.write(tick)}
      </span>
    }
    <svg viewBox="0 -{height.end} {profile.size} {height.end}" preserveAspectRatio="none">
      <path class="exact" d={plots.bars(profile, wall => wall is :exactly(_))}/>
      <path class="at-most" d={plots.bars(profile, wall => wall is :at_most(_))}/>
      <path class="river-bottom" d={plots.river_bottom(profile)}/>
    </svg>
    <span class="nominal" style.bottom="{percent(pipe.wall, height)}%">
      "Nominal wall, {pipe.unit.show(pipe.wall)}"
    </span>
    if weakest_run(feature, pipe) is some(run) {
      <span
        class="weakest-run"
        style.left="{percent(run.start, feature.span)}%"
        style.right="{100.0 - percent(run.end, feature.span)}%"
      ></span>
    }
    for at, station in profile {
      width = 100.0 / F64(profile.size)
      if station.measure.wall == :unknown {
        <span class="unknown" style.left="{F64(at) * width}%" style.width="{width}%">"?"</span>
      }
      if station.measure.thinner_doubtful is some(reading) {
        <span
          class="suspect"
          style.left="{(F64(at) + 0.5) * width}%"
          style.bottom="{percent(reading, height)}%"
        ></span>
      }
    }
  </div>
}

view CrossSection(column: Column, job: Job) {
  pipe = job.pipe
  place = pipe.unit.show(pipe.column_span(column).start)

  <svg
    class="cut"
    viewBox="-95 -95 190 190"
    role="img"
    aria-label="The wall around the pipe at {place}"
  >
    <circle r={bore_radius + drawn_wall}/>
    for row in 0..job.grid.rows {
      cell = Cell { column, row }
      reading = job.grid.reading(cell) else continue
      outer = bore_radius + drawn_wall * min(F64(reading) / F64(pipe.wall), 1.2)
      <path
        class="shade-{shapes.shade_of(reading, pipe)}"
        class.doubted={job.marks.doubtful.has(cell)}
        d={plots.sector(row, job.grid.rows, bore_radius, outer)}
      />
    }
    <text y="-83">"12:00"</text>
    <text y="91">"6:00"</text>
    <text y="-4">"Section at"</text>
    <text y="12">{place}</text>
  </svg>
}

pub view ProfileKey(is_rated: Bool) {
  <div class="profile-key">
    <span><i class="key-exact"></i>"Wall left"</span>
    <span><i class="key-at-most"></i>"At most: a reading is missing or doubtful"</span>
    <span><i class="key-unknown"></i>"Unknown"</span>
    <span><i class="key-suspect"></i>"Thinner, but doubtful"</span>
    if is_rated {
      <span><i class="key-weakest-run"></i>"The run that sets the safe pressure"</span>
    }
  </div>
}

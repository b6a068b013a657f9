import ../rules/findings
import ../state/store

pub view ReviewPoints() {
  live points = findings.review(store.dig, store.found)

  if @points.is_empty() { <p class="muted">"The page found nothing to raise."</p> }
  <ul class="points">
    for at, point in @points key at {
      <li>
        <span class="badge" class.danger={point.is_serious} class.warning={not point.is_serious}>
          {point.subject}
        </span>
        <span class.danger={point.is_serious}>{point.text}</span>
        if not point.stretches.is_empty() {
          <ul class="stretches">
            for stretch in point.stretches key stretch.start {
              <li>{store.dig.pipe.unit.show_span(stretch)}</li>
            }
          </ul>
        }
      </li>
    }
  </ul>
}

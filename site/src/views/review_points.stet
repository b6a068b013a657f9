import ../rules/findings
import ../state/store

pub view ReviewPoints() {
  live points = findings.review(store.dig, store.found)

  if @points.is_empty() { <p class="muted">"The page found nothing to raise."</p> }
  <ul class="points">
    for at, point in @points key at {
      <li>
        <span class="badge" class.danger={point.is_serious} class.warning={not point.is_serious}>
          {point.subject}
        </span>
        <span class.danger={point.is_serious}>{point.text}</span>
      </li>
    }
  </ul>
}

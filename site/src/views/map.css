.map {
  display: grid;
  grid-template-columns: 2.75rem minmax(0, 1fr);
  grid-template-areas: ". side" "clock grid" ". ruler";
  padding-right: 1.25rem;
  font-size: 0.75rem;
  font-variant-numeric: tabular-nums;
  user-select: none;
}

.side-view {
  grid-area: side;
  position: relative;
  height: 2rem;
  margin: 0.4rem 0 1.45rem;
  background: linear-gradient(#8794a0, #eef2f5 30%, #b9c3cc 60%, #6f7c89);
}
.rust, .bead, .sleeve, .sleeve-shadow { position: absolute; inset-block: 0; }
.rust { inset-block: auto 0.15rem; height: 0.4rem; min-width: 2px; border-radius: 0.2rem; background: #c2410c; }
.bead { inset-block: -2px; min-width: 2px; border-radius: 3px; background: repeating-linear-gradient(var(--weld) 0 3px, #7fd6c6 3px 4px); }
.sleeve {
  inset-block: -0.35rem;
  padding-top: 0.3rem;
  overflow: hidden;
  border: solid #17497a;
  border-width: 1px 3px;
  border-radius: 3px;
  background: linear-gradient(#1f5f9e, #2f74b8 30%, #2f74b8d0 55%, #2f74b820 70%, #17497a90);
  color: white;
  font-weight: 600;
  text-align: center;
  white-space: nowrap;
}
.sleeve-shadow { top: -1.1rem; border-inline: 1px solid var(--steel); }

.unrolled { grid-area: grid; position: relative; width: 100%; min-height: 11rem; outline: 1px solid var(--border); }
svg { position: absolute; width: 100%; height: 100%; }
.thumbnail { position: static; height: 6rem; }
path { vector-effect: non-scaling-stroke; }
.readings, .weld, .mesh { shape-rendering: crispEdges; }
.readings path { fill: var(--shade, var(--missing)); }
.missing-cross { stroke: white; }
.weld { fill: var(--weld); fill-opacity: 0.7; }
.long-seam { stroke: var(--long-seam); stroke-width: 2.5; stroke-opacity: 0.75; }
.mesh { stroke: #334155; stroke-opacity: 0.07; }
.hatching { stroke: #3b1408; stroke-opacity: 0.2; }
.corrosion { stroke: #3b1408; stroke-width: 1.75; stroke-linecap: square; }
.doubtful { fill: var(--doubt); stroke: white; }
.frame { fill: none; stroke: #334155; stroke-dasharray: 4 3; }
.frame.current { stroke: var(--steel); stroke-width: 2; stroke-dasharray: none; }

/* These are told apart by weight and dashes, so that they need no color. */
.flagged path { fill: none; }
.halo { stroke: white; stroke-width: 8; }
.border { stroke: black; stroke-width: 5; }
.unproven .border { stroke-dasharray: 7 5; }

.figures {
  position: absolute;
  inset: 0;
  container-type: size;
  display: grid;
  grid-template: repeat(var(--rows), minmax(0, 1fr)) / repeat(var(--columns), minmax(0, 1fr));
  place-items: center;
  color: #1e293b;
}
.figures span { font-size: min(0.8rem, 145cqw / var(--columns) / var(--digits), 80cqh / var(--rows)); }
.figures .deep { color: white; }

.tag {
  position: absolute;
  translate: -1px -100%;
  padding: 0 0.35rem;
  border-radius: 3px 3px 0 0;
  background: #334155;
  color: white;
  font-weight: 600;
  line-height: 1.35;
  white-space: nowrap;
}
.tag.continued { top: 0; }
.tag.current { background: var(--steel); }
.tag.flagged { outline: 1px solid white; font-weight: 800; }
.tag.flagged:not(.current, .uncovered) { background: black; }
.tag.uncovered { background: #b91c1c; }
.tag.uncovered.at-end, .tag.flagged.at-end { translate: -80% -100%; }

/* The axes stay in view while a zoomed map scrolls. */
.clock, .ruler { position: sticky; z-index: 1; background: var(--background); color: var(--muted-foreground); }
.clock { grid-area: clock; left: 0; margin-right: 1px; }
.clock span { position: absolute; right: 0.4rem; translate: 0 -50%; }
.ruler { grid-area: ruler; height: 1.6rem; margin-top: 1px; }
.zoomed .ruler { bottom: 0; }
.ruler span {
  position: absolute;
  translate: -50%;
  padding-top: 0.35rem;
  background: linear-gradient(currentColor 0 0) top / 1px 0.3rem no-repeat;
}

.legend { display: flex; flex-wrap: wrap; gap: 0.4rem 1rem; font-size: 0.75rem; color: var(--muted-foreground); }
.legend > * { display: flex; align-items: center; gap: 0.35rem; }
.ramp ol { display: flex; margin: 0; padding: 0; list-style: none; }
.ramp li { width: 1.5rem; margin: 0; border-top: 0.5rem solid var(--shade); font-size: 0.65rem; line-height: 1.2; }
i { width: 0.8rem; height: 0.8rem; font-style: normal; line-height: 0.75rem; text-align: center; }
.key-corrosion { border: 2px solid #3b1408; background: #f8b55c; }
.key-group { border: 1px dashed; }
.key-fails, .key-unproven { border: 3px solid black; background: white; outline: 1px solid white; }
.key-unproven { border-style: dashed; }
.key-weld { background: var(--weld); }
.key-long-seam { border-block: 3px solid var(--long-seam); }
.key-doubtful { background: var(--doubt); rotate: 45deg; scale: 0.75; }
.key-missing { background: var(--missing); color: white; }

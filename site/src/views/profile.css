.profile, .profile-key {
  --exact: #8fa1b3;
  --at-most: #f2c879;
  --unknown: repeating-linear-gradient(135deg, #dc262670 0 1px, transparent 1px 5px);
}
.profile { margin: 0; break-inside: avoid; }
figcaption { color: var(--foreground); font-size: 1em; }
figcaption strong { margin-right: 0.4rem; padding: 0.1rem 0.4rem; border-radius: 3px; background: var(--steel); color: white; }
.drawings { display: flex; flex-wrap: wrap; align-items: center; justify-content: center; gap: 0 1.5rem; }

.plot { position: relative; flex: 1 1 16rem; height: 9rem; margin: 1.6rem 1rem 1.8rem 2.75rem; font-size: 0.75rem; color: var(--muted-foreground); }
.plot > * { position: absolute; }

/* Unless it's clipped, Chromium can spread a lone bar across the whole page. */
.plot svg { width: 100%; height: 100%; overflow: clip; overflow-clip-margin: 2px; }
.level { inset-inline: 0; border-bottom: 1px solid var(--border); }
.level span { position: absolute; right: calc(100% + 0.4rem); translate: 0 -50%; white-space: nowrap; }
.distance { top: 100%; translate: -50%; padding-top: 0.35rem; white-space: nowrap; background: linear-gradient(currentColor 0 0) top / 1px 0.3rem no-repeat; }
.nominal { inset-inline: 0; border-bottom: 1px dashed; text-align: right; }
.exact { fill: var(--exact); shape-rendering: crispEdges; }
.at-most { fill: var(--at-most); shape-rendering: crispEdges; }
.river-bottom { fill: none; stroke: var(--foreground); stroke-width: 2; vector-effect: non-scaling-stroke; }
.unknown { inset-block: 0; display: grid; place-items: center; overflow: hidden; background: var(--unknown); color: var(--foreground); font-weight: 700; }
.weakest-run, .key-weakest-run { border: solid var(--foreground); border-width: 0 1px 6px; }
.weakest-run { inset-block: 0; }
.suspect { width: 0.6rem; height: 0.6rem; translate: -50% 50%; rotate: 45deg; background: var(--doubt); outline: 1px solid white; }

.cut { width: 11.5rem; }
.cut circle { fill: none; stroke: var(--muted-foreground); stroke-dasharray: 3 3; stroke-width: 0.75; }
.cut path { fill: var(--shade); stroke: #64748b; stroke-width: 0.4; }
.cut path.doubted { fill: var(--doubt); }
.cut text { fill: var(--muted-foreground); font-size: 12px; text-anchor: middle; }

.profile-key { display: flex; flex-wrap: wrap; gap: 0.4rem 1rem; font-size: 0.75rem; color: var(--muted-foreground); }
.profile-key span { display: flex; align-items: center; gap: 0.35rem; }
i { width: 0.8rem; height: 0.8rem; }
.key-exact { background: var(--exact); }
.key-at-most { background: var(--at-most); }
.key-unknown { background: var(--unknown); }
.key-suspect { background: var(--doubt); rotate: 45deg; scale: 0.75; }

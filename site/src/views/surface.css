.surface { position: absolute; inset: 0; width: 100%; height: 100%; cursor: pointer; }
.surface:focus:not(:focus-visible) { outline: none; }
.surface.painting { cursor: crosshair; touch-action: none; }
.stroke { fill: #c2410c; fill-opacity: 0.55; shape-rendering: crispEdges; }
.stroke[data-tool="weld"] { fill: var(--weld); }
.stroke[data-tool="long_seam"] { fill: var(--long-seam); }
.stroke[data-tool="doubtful"] { fill: var(--doubt); }
.stroke.erasing { fill: #0f172a; fill-opacity: 0.3; }
.cursor, .picked { fill: none; stroke: #0f172a; stroke-width: 2; vector-effect: non-scaling-stroke; }
.picked { stroke: var(--steel); }
path { pointer-events: none; }

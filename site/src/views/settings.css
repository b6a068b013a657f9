.settings { display: grid; grid-template-columns: repeat(auto-fit, minmax(14rem, 1fr)); align-content: start; gap: 1.5rem; padding: 1.25rem; background: var(--muted); }
section { display: grid; grid-template-columns: repeat(2, minmax(0, 1fr)); align-content: start; gap: 0.6rem; }
h2, p, .whole { grid-column: 1 / -1; margin: 0; }
h2 { font-size: 0.95rem; }
p { margin-top: -0.3rem; font-size: 0.8rem; color: var(--muted-foreground); }
label { font-size: 0.8rem; }
input { width: 100%; font-variant-numeric: tabular-nums; }
small { display: block; margin-top: 0.2rem; font-size: 0.75rem; overflow-wrap: anywhere; }

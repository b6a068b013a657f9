.editor { container-type: inline-size; display: grid; grid-template-columns: minmax(0, 1fr); gap: 0.6rem; }

/* This is just over the tallest that the whole map can be, so zooming hardly moves what's below. */
.viewport { max-height: max(100cqw / 2.3 + 3.75rem, 22.5rem); overflow: auto; isolation: isolate; }

.readout { position: relative; display: flex; align-items: center; min-height: 3rem; padding: 0 8rem 0 0.75rem; border-radius: var(--radius); background: var(--muted); }
.readout p { display: flex; flex-wrap: wrap; gap: 0 1rem; margin: 0; }
output { font-weight: 600; font-variant-numeric: tabular-nums; }
output:empty { position: absolute; }

.segmented { flex-wrap: wrap; max-width: 100%; }
.ghost[aria-pressed="true"] { background: var(--foreground); color: var(--background); }
i { width: 0.7rem; height: 0.7rem; border-radius: 2px; background: #c2410c; }
i[data-tool="weld"] { background: var(--weld); }
i[data-tool="long_seam"] { background: none; border-block: 3px solid var(--long-seam); border-radius: 0; }
i[data-tool="doubtful"] { background: var(--doubt); rotate: 45deg; scale: 0.85; }

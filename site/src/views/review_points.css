.points { margin: 0; padding: 0; list-style: none; }
.points > li { display: grid; grid-template-columns: 3.25rem 1fr; align-items: baseline; justify-items: start; margin: 0 0 0.4rem; break-inside: avoid; }

/* There can be hundreds, so they're set in columns, and may run over a page. */
.points > li:has(.stretches) { break-inside: auto; }
.stretches { grid-column: 2; justify-self: stretch; columns: 11em; column-rule: 1px solid var(--border); margin: 0.3rem 0 0; padding: 0; list-style: none; font-size: 0.9em; font-variant-numeric: tabular-nums; }
.stretches li { margin: 0; break-inside: avoid; }

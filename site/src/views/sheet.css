.sheet { min-width: 0; background: white; color: var(--foreground); overflow-wrap: break-word; }
.sheet { --background: white; --row-background: white; }
.sheet :global(.profile) { margin-bottom: 0.9rem; }
header { display: flex; flex-wrap: wrap; align-items: center; justify-content: space-between; gap: 1rem; padding-bottom: 0.9rem; border-bottom: 2px solid; }
h2 { margin: 0; font-size: 1.6rem; overflow-wrap: anywhere; }
h3 { margin: 1.6rem 0 0.7rem; padding-bottom: 0.25rem; border-bottom: 1px solid var(--border); font-size: 1rem; break-after: avoid; }
small, dt, footer p { font-size: 0.75rem; font-weight: 400; color: var(--muted-foreground); }
.stamp { display: grid; margin: 0; padding: 0.3rem 0.7rem; border: 2px solid; border-radius: 4px; color: #b9301f; font-weight: 700; text-align: center; }

dl { display: grid; grid-template-columns: repeat(auto-fit, minmax(13rem, 1fr)); gap: 0.6rem 1rem; margin: 0; }
dl div { display: block; }
dt, dd { margin: 0; }
.totals { grid-template-columns: repeat(auto-fit, minmax(9rem, 1fr)); margin: 1rem 0 1.25rem; }
.totals dd { font-size: 1.4rem; font-weight: 600; }
.method { margin: 0.8rem 0 0; font-size: 0.85em; }
.notes { white-space: pre-wrap; }
footer { margin-top: 1.6rem; break-inside: avoid; }
.signatures { margin-top: 1rem; }
.signatures dd { min-height: 2.2rem; padding-top: 0.6rem; border-bottom: 1px solid; }

@media screen {
  .desk { display: grid; grid-template-columns: minmax(0, 1fr); align-items: start; justify-content: center; gap: 1.5rem; padding: 1.5rem clamp(0.5rem, 2vw, 1.5rem); background: var(--muted); }
  .map-box { overflow-x: auto; }
  .sheet { padding: clamp(0.75rem, 3vw, 2.5rem); box-shadow: 0 1px 10px #0002; }
}

@media screen and (min-width: 70rem) {
  .desk { grid-template-columns: 16rem minmax(0, 58rem); }
  aside { position: sticky; top: 1.5rem; }
}

@media print {
  aside { display: none; }
  .sheet { padding: 0.25rem 0.75rem; font-size: 0.8rem; }

  /* Paper can't scroll, so long figures wrap and no column is lost. */
  .sheet :global(td), .sheet :global(th) { font-size: 0.75rem; white-space: normal; }
}

.lowest, .not-assessed { margin: 0 0 1rem; }
.lowest { display: flex; flex-wrap: wrap; gap: 0.6rem 2.5rem; }
.lowest div { display: block; }
dt, dd { margin: 0; }
dt { font-size: 0.75rem; font-weight: 400; color: var(--muted-foreground); }
dd { font-size: 1.4rem; font-weight: 600; }

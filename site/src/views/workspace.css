.work { display: grid; grid-template-columns: minmax(0, 1fr); align-content: start; gap: 1.5rem; padding: 1rem clamp(0.75rem, 2vw, 1.5rem) 3rem; }
header { display: flex; flex-wrap: wrap; align-items: start; justify-content: space-between; column-gap: 1rem; }
header label, .alert { margin: 0 0 0.6rem; }
h2 { display: flex; flex-wrap: wrap; align-items: baseline; column-gap: 0.75rem; margin: 0 0 0.6rem; font-size: 1.05rem; }
h2 small { font-weight: 400; letter-spacing: 0; color: var(--muted-foreground); }

@media (min-width: 70rem) {
  .workspace { display: grid; grid-template-columns: minmax(0, 1fr) 17.5rem; }
}

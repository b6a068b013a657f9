.work { display: grid; grid-template-columns: minmax(0, 1fr); align-content: start; gap: 1.75rem; }
h2 { margin: 0 0 0.6rem; font-size: 1.05rem; }
h2 small { margin-left: 0.5rem; font-weight: 400; letter-spacing: 0; color: var(--muted-foreground); }
.work :global(.groups) { max-height: 26rem; }

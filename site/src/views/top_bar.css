.top-bar { display: flex; flex-wrap: wrap; align-items: center; gap: 0.5rem 0.75rem; padding: 0.5rem clamp(0.75rem, 2vw, 1.5rem); border-bottom: 1px solid var(--border); background: var(--card); }
hgroup { display: block; width: 14rem; }
h1 { margin: 0; font-size: 1rem; }
p { margin: 0; overflow: hidden; font-size: 0.8rem; color: var(--muted-foreground); text-overflow: ellipsis; white-space: nowrap; }

@media print {
  .top-bar { display: none; }
}

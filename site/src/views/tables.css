.choice { display: inline-flex; align-items: center; gap: 0.5rem; }
small { display: block; color: light-dark(#7e22ce, #d8b4fe); }
.link[aria-current="true"] { font-weight: 700; }
.verdict.danger, .verdict.warning { font-weight: 700; }

/* There can be ten columns, and the ticks are in the last, so they close up before the table scrolls. */
@media screen and (min-width: 48rem) {
  :global(.groups td + td), :global(.groups th + *) { padding-inline: 0.5rem 0.25rem; }
  :global(.groups td:nth-child(2)), small { white-space: normal; }
}

.choice { display: inline-flex; align-items: center; gap: 0.5rem; }
small { display: block; color: light-dark(#7e22ce, #d8b4fe); }
.link[aria-current="true"] { font-weight: 700; }
.verdict.danger, .verdict.warning { font-weight: 700; }

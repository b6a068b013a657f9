.paste { width: 46rem; max-width: calc(100vw - 1.5rem); }
form { max-width: none; grid-template-columns: minmax(0, 1fr); }
h2, p { margin: 0; }
textarea { width: 100%; height: 8rem; field-sizing: fixed; font-family: ui-monospace, monospace; font-size: 0.8rem; }
.row { --gap: 0.4rem 1.25rem; }
.dimensions { display: grid; grid-template-columns: repeat(auto-fit, minmax(7.5rem, 1fr)); gap: 0.6rem; }
.preview { display: grid; gap: 0.4rem; }

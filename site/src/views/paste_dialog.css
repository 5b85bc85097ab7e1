.paste { width: min(36rem, 100vw - 1.5rem); }
.rows { display: grid; grid-template-columns: minmax(0, 1fr); justify-items: start; gap: .5rem; padding: .5rem; }
textarea { width: 100%; height: 10rem; field-sizing: fixed; font-family: ui-monospace, monospace; }
.pair { display: grid; grid-template-columns: repeat(auto-fit, minmax(12rem, 1fr)); gap: .75rem; }
p { margin: 0; }

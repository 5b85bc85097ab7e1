@import "stet/look";

@palette { color: #2f5d6b; gray: warm }

:root {
  --font-heading: "Iowan Old Style", "Palatino Linotype", Palatino, Georgia, "Liberation Serif", serif;
  --paper: light-dark(#f3eee2, #171512);
  --sheet: light-dark(#fffdf8, #211e1a);
  --curve: light-dark(#2f5d6b, #8fc3d1);
  --axis: light-dark(#a59d8c, #6b6457);
  --excluded: light-dark(#c4bcab, #5c564b);
}

/* Whatever belongs to a sample is drawn in its ink. */
.sample-a { --ink: light-dark(#b4431c, #f59a72); }
.sample-b { --ink: light-dark(#3556b8, #97b0fa); }
.sample-c { --ink: light-dark(#3d7325, #9ccd7d); }
.sample-d { --ink: light-dark(#8e3a9c, #dba0e6); }
.sample-e { --ink: light-dark(#8a6400, #e3bd55); }
.sample-f { --ink: light-dark(#00756a, #63d1c2); }
.sample-g { --ink: light-dark(#b92d62, #f793b8); }
.sample-h { --ink: light-dark(#565f70, #b6bfd0); }
.sample-i { --ink: light-dark(#0b6c99, #74c7f0); }
.sample-j { --ink: light-dark(#5f44c4, #b9a6fb); }
.sample-k { --ink: light-dark(#646b00, #c6cf5c); }
.sample-l { --ink: light-dark(#8f2a2a, #eba3a3); }
.outermost { --ink: light-dark(#6b4a2b, #cfa77c); }

html, body { background: var(--paper); }
h1, h2, h3 { margin: 0; font-family: var(--font-heading); letter-spacing: 0; }
h2 { font-size: 1.25rem; }

.page { display: grid; grid-template-columns: minmax(0, 1fr); gap: 1rem; max-width: 92rem; margin: auto; padding: 1rem 1.5rem 3rem; }

.masthead { display: flex; flex-wrap: wrap; align-items: center; justify-content: space-between; gap: .5rem 1rem; }
.masthead h1 { font-size: clamp(1.5rem, 4vw, 2rem); }
.masthead p { margin: 0; }

.workbench { display: grid; grid-template-columns: minmax(0, 1fr) 21.5rem; grid-template-rows: auto 1fr; gap: 1rem; align-items: start; }
.sidebar { grid-row: span 2; }
.sidebar, .below { display: grid; grid-template-columns: minmax(0, 1fr); gap: 1rem; }

.panel {
  display: grid;
  grid-template-columns: minmax(0, 1fr);
  align-content: start;
  gap: .7rem;
  padding: 1rem;
  border: 1px solid var(--border);
  border-radius: .75rem;
  background: var(--sheet);
}

.panel [role=tabpanel] { margin: 0; padding: 0; }

.letter {
  display: inline-grid;
  flex: none;
  place-content: center;
  width: 1.4rem;
  height: 1.4rem;
  border-radius: 50%;
  background: var(--ink);
  color: var(--sheet);
  font-size: .75rem;
  font-weight: 700;
}

/* The rows of the chart share one calendar axis. */
.chart-row { display: grid; grid-template-columns: var(--gutter) minmax(0, 1fr); }

/* A layer is stretched over its parent, but its lines keep their thickness. */
.layer { position: absolute; inset: 0; width: 100%; height: 100%; }
.layer * { vector-effect: non-scaling-stroke; stroke-linejoin: round; }

@media (width < 60rem) {
  .page { padding-inline: .6rem; }
  .panel { padding: .75rem; }
  .workbench { grid-template-columns: minmax(0, 1fr); }
  .sidebar { grid-row: auto; }
}

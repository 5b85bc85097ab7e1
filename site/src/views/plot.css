.plot { position: absolute; inset: 0 0 0 var(--gutter); cursor: crosshair; touch-action: pan-y; }

.grid { stroke: var(--border); stroke-dasharray: 2 4; }
.curve-band { fill: var(--curve); opacity: .2; }
.curve-line { fill: none; stroke: var(--curve); stroke-width: 1.75; }
.shadow { fill: var(--ink); opacity: .11; }
.match { fill: none; stroke: var(--ink); stroke-width: 4; stroke-linecap: round; }

.curve-name {
  position: absolute;
  top: 0;
  right: 0;
  max-width: 65%;
  margin: 0;
  padding: .3rem .6rem;
  border-right: 3px solid var(--curve);
  color: var(--muted-foreground);
  text-align: right;
  overflow-wrap: anywhere;
  pointer-events: none;
}

.curve-name b { display: block; color: var(--curve); font-size: 1.15em; }

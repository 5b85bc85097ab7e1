.hills { position: relative; height: var(--hills); overflow: clip; cursor: crosshair; touch-action: pan-y; }
.hills > p { margin: 3.5rem 0 0; color: var(--muted-foreground); font-size: 1rem; text-align: center; }

.column {
  position: absolute;
  inset-block: 0;
  container-type: inline-size;
  background: color-mix(in srgb, var(--ink) 11%, transparent);
}

.column b { position: absolute; left: 50%; translate: -50% 0; color: var(--ink); }

/* The labels of narrow ranges would run into each other, and the list of ranges has them all. */
@container (width < 1.25rem) {
  .column b { display: none; }
}

.ground { position: absolute; inset: 1.25rem 0 0; }
.excluded { fill: var(--excluded); }
.chosen { fill: var(--ink); }

.waterline { position: absolute; inset-inline: 0; border-top: 1px dashed var(--muted-foreground); }

.year-picker { position: absolute; inset: 0; padding: .3rem .5rem; outline-offset: -2px; pointer-events: none; }
.year-picker small { font-size: inherit; }
.year-picker:not(:focus) small { display: none; }

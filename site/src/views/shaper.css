.shape-tools { justify-content: space-between; padding: .4rem .75rem; border-radius: .5rem; background: color-mix(in srgb, var(--curve) 10%, transparent); }
input { width: 9rem; }
output { min-width: 2.5rem; font-variant-numeric: tabular-nums; }

.dot {
  position: absolute;
  z-index: 2;
  width: .7rem;
  aspect-ratio: 1;
  border: 2px solid var(--curve);
  border-radius: 50%;
  background: var(--sheet);
  translate: -50% -50%;
  cursor: ns-resize;
  touch-action: none;
}

.dot::before { content: ""; position: absolute; inset: -.75rem -.35rem; }
.dot:hover { background: var(--curve); }

@media (width < 40rem) {
  .dot:nth-child(even) { display: none; }
}

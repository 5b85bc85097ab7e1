.measurement { position: absolute; inset: 0 0 0 var(--ticks); overflow: clip; overflow-clip-margin: 1rem; pointer-events: none; }

.beam { position: absolute; inset-inline: 0; background: var(--ink); opacity: .08; }
.bell { width: calc(var(--bell) - .8rem); fill: var(--ink); opacity: .75; }

.center { position: absolute; inset-inline: 0; border-top: 1px solid var(--ink); }
.center b { position: absolute; bottom: .1rem; left: calc(var(--bell) + 1.25rem); color: var(--ink); font-size: 1.15em; }

.center, .handle { cursor: ns-resize; pointer-events: auto; touch-action: none; }

/* These make the line and the handles easier to hit than they look. */
.center::before, .handle::before { content: ""; position: absolute; inset: -.5rem 0; }
.handle::before { inset: -.35rem -.6rem; }

.handle {
  position: absolute;
  left: var(--bell);
  display: grid;
  place-content: center;
  width: 1.75rem;
  aspect-ratio: 1;
  border: 2px solid var(--ink);
  border-radius: 50%;
  background: var(--ink);
  box-shadow: 0 1px 4px #0004;
  color: var(--sheet);
  font-weight: 700;
  line-height: 1;
  translate: -50% -50%;
  transition: box-shadow .15s;
}

.handle.edge { left: .85rem; width: 1.2rem; background: var(--sheet); color: var(--ink); }
.handle:hover { box-shadow: 0 0 0 .3rem color-mix(in srgb, var(--ink) 25%, transparent); }

/* A finger needs room between the center's handle and the edges'. */
@media (width < 40rem) {
  .bell { width: calc(var(--bell) + .5rem); }
  .handle { left: calc(var(--bell) + 1.25rem); }
  .center b { left: calc(var(--bell) + 2.4rem); }
}

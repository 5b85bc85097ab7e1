.trial, .comb { position: absolute; pointer-events: none; }

/* The line runs on down through the likely years. */
.trial { inset-block: 0 calc(-1 * var(--hills)); z-index: 1; border-left: 1px solid var(--muted-foreground); }

.trial p {
  position: absolute;
  top: 3.25rem;
  left: .5rem;
  display: grid;
  margin: 0;
  padding: .25rem .5rem;
  border-radius: .35rem;
  background: var(--foreground);
  color: var(--sheet);
  white-space: nowrap;
}

.trial.flipped p { right: .5rem; left: auto; }

.comb { inset: 0; z-index: 1; overflow: clip; overflow-clip-margin: .75rem; }
.tooth { position: absolute; inset-block: 0; }
.miss { position: absolute; width: 3px; background: var(--ink); translate: -50% 0; }
.letter { position: absolute; width: 1.15rem; height: 1.15rem; outline: 2px solid var(--sheet); translate: -50% -50%; }

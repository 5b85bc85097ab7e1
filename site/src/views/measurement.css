.measurement { position: absolute; inset: 0 0 0 var(--ticks); overflow: clip; pointer-events: none; }

.beam { position: absolute; inset-inline: 0; background: var(--ink); opacity: .08; }
.bell { width: var(--bell); fill: var(--ink); opacity: .75; }

.center { position: absolute; inset-inline: 0; border-top: 1px solid var(--ink); }
.center b { position: absolute; bottom: .1rem; left: calc(var(--bell) + 1.25rem); color: var(--ink); font-size: 1.15em; }

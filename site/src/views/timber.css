p { margin: 0; }
h2 { min-width: 0; overflow-wrap: anywhere; }
input { width: 14rem; max-width: 100%; }

.timber { position: relative; height: 5.25rem; margin-right: .75rem; user-select: none; }

.wood {
  position: absolute;
  inset: 0 0 1.5rem;
  border-radius: .4rem 0 0 .4rem;
  background: linear-gradient(90deg, #c48f55, #dcb57f 55%, #ecd3a4);
}

/* This is the bark. */
.wood::after { content: ""; position: absolute; inset: 0 -.75rem 0 100%; border-radius: 0 100% 100% 0 / 50%; background: #5d4027; }

path { fill: none; stroke: #6b4420; opacity: .3; }
path.tenth { stroke-width: 2; opacity: .5; }

.pin { position: absolute; top: 1rem; width: 1.75rem; height: 1.75rem; border: 2px solid var(--sheet); box-shadow: 0 1px 4px #0006; translate: -50% 0; cursor: ew-resize; touch-action: none; }

.spacing { position: absolute; bottom: .55rem; height: .6rem; container-type: inline-size; border: 1px solid var(--axis); border-top: 0; }
.spacing span { position: absolute; top: 100%; left: 50%; padding: 0 .3rem; background: var(--sheet); font-size: .75rem; white-space: nowrap; translate: -50% -50%; }

@container (width < 3.5rem) {
  .spacing span { display: none; }
}

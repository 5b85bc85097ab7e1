h2 { color: var(--ink); font-size: 1.5rem; }
p { margin: 0; }

.ranges { display: grid; gap: .25rem; max-height: 16rem; margin: 0; padding: 0; overflow-y: auto; list-style: none; }

.ranges li {
  position: relative;
  display: flex;
  align-items: baseline;
  gap: .5rem;
  padding: .3rem .6rem;
  border-left: 3px solid var(--ink);
  background: color-mix(in srgb, var(--ink) 5%, transparent);
  font-variant-numeric: tabular-nums;
}

.ranges small { margin-left: auto; color: var(--muted-foreground); white-space: nowrap; }
.share { min-width: 3.2em; text-align: right; }
.share-bar { position: absolute; inset: 0 auto 0 0; background: var(--ink); opacity: .15; }
.coverage { color: var(--muted-foreground); font-size: .85rem; }

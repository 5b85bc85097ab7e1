.comparison { --ink: var(--curve); }
p { margin: 0; overflow-wrap: anywhere; }
h3 { font-size: 1rem; }

.menus { display: grid; grid-template-columns: repeat(auto-fit, minmax(min(14rem, 100%), 1fr)); gap: .6rem; }
label { grid-template-columns: minmax(0, 1fr); }
select { width: 100%; text-overflow: ellipsis; }

.order { display: grid; grid-template-columns: repeat(3, minmax(0, 1fr)); gap: .6rem; margin: 0; text-align: center; }
.order div { display: grid; align-content: space-between; }
dt { color: var(--muted-foreground); font-weight: 400; }
dd { margin: 0; color: var(--ink); font-size: 1.5rem; font-weight: 600; font-variant-numeric: tabular-nums; }

.gaps { display: grid; gap: .25rem; max-height: 16rem; margin: 0; padding: 0; overflow-y: auto; list-style: none; }

.gaps li {
  display: flex;
  justify-content: space-between;
  gap: .5rem;
  padding: .3rem .6rem;
  border-left: 3px solid var(--ink);
  background: linear-gradient(color-mix(in srgb, var(--ink) 15%, transparent) 0 0) no-repeat color-mix(in srgb, var(--ink) 5%, transparent);
  font-variant-numeric: tabular-nums;
}

.gap-chart { padding-inline: 1rem; color: var(--muted-foreground); font-size: .75rem; font-variant-numeric: tabular-nums; }
p { margin: 0; text-align: center; }

.gap-hills { position: relative; height: 7rem; overflow: clip; }
.no-gap { position: absolute; inset-block: 1.25rem 0; border-left: 1px solid var(--foreground); }

.gap-axis { position: relative; height: 1.6rem; border-top: 1px solid var(--axis); }
.gap-axis span {
  position: absolute;
  padding-top: .4rem;
  white-space: nowrap;
  translate: -50% 0;
  background: linear-gradient(var(--axis) 0 0) top / 1px .3rem no-repeat;
}

@media (width < 40rem) {
  .minor { color: transparent; }
}

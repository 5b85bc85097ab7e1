.chart {
  --ticks: 2.75rem;
  --bell: 5rem;
  --hills: 7rem;
  --gutter: calc(var(--ticks) + var(--bell) + 1rem);
  padding-right: .75rem;
  font-size: .75rem;
  font-variant-numeric: tabular-nums;
  user-select: none;
}

.axis-title, .row-title { margin: 0 0 .6rem; color: var(--muted-foreground); }
.row-title { align-self: end; padding-right: .5rem; }
.row-title b { display: block; color: var(--ink); }

.stage { position: relative; height: clamp(17rem, 100vh - 30rem, 30rem); }

.age-axis span, .year-axis span { position: absolute; color: var(--muted-foreground); white-space: nowrap; }
.age-axis { position: absolute; inset: 0 auto 0 0; width: var(--ticks); border-right: 1px solid var(--axis); }
.age-axis span { right: .35rem; translate: 0 -50%; }

.year-axis { position: relative; height: 1.75rem; margin-left: var(--gutter); border-top: 1px solid var(--axis); }
.year-axis span {
  padding-top: .4rem;
  translate: -50% 0;
  background: linear-gradient(var(--axis) 0 0) top / 1px .3rem no-repeat;
}

@media (width < 40rem) {
  .chart { --ticks: 2.4rem; --bell: 2rem; font-size: .7rem; }
  .stage { height: 17rem; }
}

@media (width < 75rem) {
  .year-axis span:nth-child(odd):not(:only-child) { color: transparent; }
}

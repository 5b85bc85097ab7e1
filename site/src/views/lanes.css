.lanes-header { display: flex; flex-wrap: wrap; align-items: center; gap: .3rem .75rem; margin: .5rem 0; }
.lanes-header p { margin: 0; color: var(--muted-foreground); font-size: .8rem; }

.lane { width: 100%; padding: 0; gap: 0; border-bottom: 1px solid var(--border); border-radius: 0; font: inherit; text-align: left; }
.lane[aria-current=true], button.lane:hover { background: color-mix(in srgb, var(--ink) 6%, transparent); }
.lane-title { display: flex; align-items: center; gap: .35rem; padding-left: .25rem; color: var(--ink); font-weight: 600; }

.track { position: relative; height: 2rem; margin-top: .3rem; }
.alone { fill: var(--ink); fill-opacity: .08; stroke: var(--ink); stroke-opacity: .5; }
.extent { position: absolute; top: .35rem; padding: 0 .3rem; border-radius: .25rem; background: color-mix(in srgb, var(--sheet) 75%, transparent); color: var(--muted-foreground); }

.outermost .lane-title { display: grid; align-content: center; gap: 0; line-height: 1.25; }
.outermost b { overflow: hidden; font-weight: inherit; text-overflow: ellipsis; white-space: nowrap; }
.outermost small { font-size: .9em; font-weight: 400; }

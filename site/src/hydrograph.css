.hydrograph { display: block; width: 100%; height: 3.75rem; overflow: visible }
.hydrograph.large { width: calc(100% - 3.25rem); height: 17rem; margin: 1.25rem 0 1.5rem 2.75rem }

text { fill: var(--muted-foreground); font-size: .75rem }
.future { fill: var(--foreground); opacity: .04 }
.grid { stroke: var(--border) }
.water { fill: var(--water); opacity: .3 }
.surface { stroke: var(--primary-text); stroke-width: 2; stroke-linecap: round }
.surface.gap { stroke-dasharray: 1 5 }
.reading { fill: var(--primary-text) }
.mark { stroke: var(--alarm); stroke-dasharray: 5 4 }
.mark-label { fill: var(--alarm) }
.peak { fill: var(--card); stroke: var(--crest); stroke-width: 2.5 }
.expected { stroke: var(--crest); stroke-width: 2.5; stroke-linecap: round }

.key { display: flex; flex-wrap: wrap; gap: .25rem 1rem; color: var(--muted-foreground); font-size: .85rem }
.key span { display: flex; align-items: center; gap: .35rem }
.key svg { width: 18px; height: 14px }

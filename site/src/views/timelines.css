.timelines { margin: 0 }
.timelines > svg { display: block; width: 100%; height: auto }

.backdrop rect { fill: var(--run-soft) }
.backdrop text { fill: var(--run); font-size: 13px; font-weight: 700 }
.backdrop .direction { fill: var(--muted-foreground); font-size: 12px; font-weight: 400; text-anchor: end }
.track text { fill: var(--thread); font: 600 11.5px var(--mono) }
.track line { stroke: var(--thread); opacity: 0.3 }
.gap rect { fill: var(--background) }
.gap text { fill: var(--muted-foreground); font-size: 11px }

.link { fill: none; stroke: var(--thread); stroke-width: 1.2; opacity: 0.24; pointer-events: none }
.strand:hover .link { stroke-width: 2; opacity: 0.9 }
.crossed .link, .crossed:hover .link { stroke-width: 4; opacity: 1 }
.dashed .link { stroke-dasharray: 7 4 }
.dashed:not(.crossed) .link { opacity: 0.6 }

.dot { cursor: pointer }
.reach { fill: transparent }
.solid { fill: var(--thread) }
.hollow { fill: var(--background); stroke: var(--thread); stroke-width: 1.8 }
.cross { stroke: var(--destructive); stroke-width: 3; stroke-linecap: round }
.badge-disc { fill: var(--thread); stroke: var(--background); stroke-width: 1.5 }
.dot text { fill: var(--background); font-size: 11.5px; font-weight: 700; text-anchor: middle }
.strand:hover :is(.solid, .hollow, .cross) { transform: scale(1.35) }

figcaption { display: flex; flex-wrap: wrap; align-items: center; gap: 4px 24px; margin-top: 6px }
.legend { display: flex; flex-wrap: wrap; gap: 2px 16px; margin: 0; padding: 0; font-size: 12px }
.legend li { display: flex; align-items: center; gap: 4px; margin: 0; color: var(--muted-foreground) }
.legend svg { width: 14px; height: 14px }
.panner { display: flex; flex: 1 1 260px; align-items: center; gap: 8px }
.panner input { flex: 1; min-width: 0 }

svg { position: absolute; inset: 0; width: 100%; height: 100% }

text { font-size: 11px; fill: var(--muted-foreground) }
.height-label { text-anchor: end; dominant-baseline: middle }
.degree-label { text-anchor: middle }

.grid { stroke: var(--border) }
.freezing { stroke: var(--cold); stroke-opacity: 0.5 }

.mixed-layer { fill: var(--mixed); fill-opacity: 0.16 }
.shade-warm_in_cloud { fill: var(--warm); fill-opacity: 0.45 }
.shade-warm_and_dry { fill: var(--warm); fill-opacity: 0.2 }
.shade-cold { fill: var(--cold); fill-opacity: 0.3 }

polyline { fill: none; stroke: var(--curve); stroke-linejoin: round; stroke-linecap: round }
.morning { stroke-width: 1.5; stroke-dasharray: 1 4 }
.adjusted { stroke-width: 2.5 }
.parcel { stroke: var(--foreground); stroke-width: 1.5; stroke-dasharray: 6 5 }

.marker { stroke: var(--muted-foreground); stroke-dasharray: 2 3 }
.marker-label { font-weight: 600; fill: var(--foreground); stroke: var(--card); stroke-width: 3; paint-order: stroke }
.high { text-anchor: end }
.breakthrough { fill: var(--breakthrough) }
.bubble { fill: var(--card); fill-opacity: 0.7; stroke: var(--foreground); stroke-width: 2 }

svg { width: 100%; height: auto; overflow: visible; font-size: 12.5px }

.scroller { overflow-x: auto }

@media print {
  .scroller > div { min-width: 0 !important }
}

.band { fill: var(--secondary); opacity: 0.6 }
.site { fill: var(--muted-foreground); font-size: 11px; font-weight: 600; letter-spacing: 0.06em; text-transform: uppercase }

.wire, .box { transition: opacity 120ms }
.wire { fill: none; stroke: var(--chart-1); stroke-width: 1.75 }
.wire.broken { stroke: var(--destructive); stroke-dasharray: 5 4 }
.wire.idle { stroke: var(--input); stroke-width: 1; opacity: 0.4 }

.box { color: var(--muted-foreground); text-decoration: none }
.box rect { fill: var(--card); stroke: var(--input) }
.label { display: grid; align-content: center; height: 100%; color: var(--foreground); line-height: 14px }
.label > * { overflow: hidden }
.name { display: -webkit-box; -webkit-box-orient: vertical; -webkit-line-clamp: 2; overflow-wrap: anywhere; font-weight: 600 }
.place { color: var(--muted-foreground); font-size: 11px; white-space: nowrap; text-overflow: ellipsis }
.box :global(svg) { width: 24px; height: 24px }
.box:is(:hover, :focus-visible) rect { stroke-width: 2 }

.box.router { color: var(--primary-text) }
.box.router rect { fill: var(--selected); stroke: var(--chart-1) }
.box.archive.working { color: var(--primary-foreground) }
.box.archive.working rect { fill: var(--primary); stroke: var(--primary) }
.box.archive.working .label > * { color: var(--primary-foreground) }

.box.partly { color: var(--warning) }
.box.partly rect { fill: var(--warning-soft); stroke: var(--warning-mark) }
.box.broken { color: var(--destructive) }
.box.broken rect { fill: var(--destructive-soft); stroke: var(--destructive) }
.box.idle { opacity: 0.45 }
.box.down { color: var(--muted-foreground) }
.box.down rect { fill: var(--card); stroke: var(--muted-foreground); stroke-dasharray: 3 3 }
.box.down .name { text-decoration: line-through }

.wire.dimmed { opacity: 0.1 }
.box.dimmed { opacity: 0.3 }

.legend { display: flex; flex-wrap: wrap; gap: 0.3rem 1.25rem; margin: 0; padding: 0; list-style: none; font-size: 0.88em }
.legend li { display: flex; align-items: center; gap: 0.4rem; margin: 0 }
.swatch { width: 1.5rem; border-top: 2px solid var(--chart-1) }
.swatch.broken { border-top: 2px dashed var(--destructive) }

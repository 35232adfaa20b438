.chart {
  display: grid;
  grid-template-columns: 2rem minmax(0, 1fr);
  column-gap: 0.5rem;
  margin-top: 0.375rem;
  font-size: 0.75rem;
}

.chart > * { grid-column: 2; width: 100% }
text { fill: var(--muted-foreground); font-variant-numeric: tabular-nums }

.chart > .degrees { grid-column: 1; height: 15rem; overflow: visible }
.degrees text { text-anchor: end; dominant-baseline: middle }

.plot { display: block; width: 100%; height: 15rem }
.grid { stroke: var(--border) }
.hatch { fill: var(--unknown); opacity: 0.45 }
.limit { stroke: var(--warm); stroke-dasharray: 5 4 }

.limit-label { fill: var(--warm) }
.break { fill: var(--foreground); font-size: 0.9375rem; text-anchor: middle }

.limit-label, .break {
  font-weight: 600;
  stroke: var(--card);
  stroke-width: 4;
  paint-order: stroke;
}

.curve, .dot { color: var(--cold) }
.warm { color: var(--warm) }
.dot { fill: currentColor }
polygon { fill: currentColor; opacity: 0.13 }
polyline { fill: none; stroke: currentColor; stroke-width: 1.75; stroke-linejoin: round; vector-effect: non-scaling-stroke }

.times { height: 2.25rem; overflow: visible }
.times line { stroke: var(--input) }
.times text { text-anchor: middle }
.times .date { fill: var(--foreground); font-size: 0.6875rem; font-weight: 600 }

@media (max-width: 40rem) {
  .chart { grid-template-columns: 1.75rem minmax(0, 1fr); column-gap: 0.375rem }
  .dot { r: 1.25px }
}

.tables { padding-top: 0.5rem; font-size: 0.8125rem }
.finding { display: inline-flex; align-items: center; gap: 0.5rem; vertical-align: top; font-weight: 600 }
.filters { margin: 0.625rem 0 0.25rem }
.tables :global(tr:not(:hover, :has([aria-current]))) { --row-background: var(--card) }
.tables :global(thead th) { background: var(--card) }
.period, .wraps { white-space: normal }
.over :global(svg) { color: var(--warm) }
.possibly_over :global(svg) { color: var(--warning) }
.within :global(svg) { color: var(--cold) }

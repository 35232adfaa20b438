.body { display: flex; flex-wrap: wrap; align-items: center; justify-content: center; gap: 0.5rem 2rem; margin-top: 0.5rem }
svg { flex: 0 1 14rem; min-width: 0 }

/* The clear stroke closes the gaps between the slots to the pointer. */
.slot { stroke: transparent; stroke-width: 0.6; cursor: pointer }
.slot:hover { stroke: var(--foreground) }
.cold { fill: var(--cold) }
.warm { fill: var(--warm) }
.unknown { fill: var(--unknown); opacity: 0.5 }
.damaged { fill: var(--damage); stroke: var(--damage) }
.erased { fill: var(--border) }

.oldest { fill: var(--foreground); stroke: var(--foreground); stroke-width: 1.5; stroke-linejoin: round; pointer-events: none }
.selected { fill: var(--card); stroke: var(--foreground); stroke-width: 2 }

text { fill: var(--muted-foreground); font-size: 11px; text-anchor: middle }
.origin { font: 9px var(--mono) }
.count { fill: var(--foreground); font-size: 26px; font-weight: 700 }

.facts { flex: 1 1 12rem; display: grid; gap: 0.25rem; max-width: 20rem; margin: 0; font-size: 0.8125rem }
.facts div { display: flex; justify-content: space-between; gap: 1rem }
dt { color: var(--muted-foreground); font: inherit }
dd { margin: 0 }
p { max-width: none; margin: 0.75rem 0 0; color: var(--muted-foreground); font-size: 0.75rem; text-align: center }

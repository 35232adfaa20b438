.events { position: relative; height: 1.375rem; overflow: hidden }
.events > * { position: absolute; top: 50% }
.event { display: flex; translate: -50% -50%; font-size: 0.875rem }
.event:not(:has(.damage)) { border-radius: 50%; background: var(--card) }

.door { display: block; width: 1rem; min-width: 4px; height: 7px; border-radius: 2px; background: var(--door) }
.events > .door { translate: 0 -50% }

.damage { display: flex; color: var(--damage) }
.damage :global(svg) { stroke-width: 3.5 }

.legend {
  display: flex;
  flex-wrap: wrap;
  gap: 0.125rem 0.875rem;
  margin: 0;
  padding: 0;
  color: var(--muted-foreground);
  font-size: 0.75rem;
}

.legend li { display: flex; align-items: center; gap: 0.3125rem; margin: 0 }
.legend b { color: var(--foreground) }

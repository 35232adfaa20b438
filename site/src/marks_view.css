.events { position: relative; height: 1.375rem; overflow: hidden }
.events > * { position: absolute; top: 50% }
.event { display: flex; translate: -50% -50%; font-size: 0.875rem }
.event:not(:has(.damage)) { border-radius: 50%; background: var(--card) }

.door { display: block; width: 1rem; min-width: 4px; height: 7px; border-radius: 2px; background: var(--door) }
.events > .door { translate: 0 -50% }

.spells { position: relative; height: 0.75rem; overflow: hidden }

/* A spell's bracket is filled if it's over and hollow if it's possibly over, so color isn't the only sign. */
.spell { display: block; width: 1rem; height: 10px; border: 2px solid var(--foreground); border-bottom: 0 }
.spell.over { background: var(--warm) }

/* A spell with no length still shows, even at the newest end. */
.spells > .spell { position: absolute; bottom: 0; left: min(var(--left), 100% - 7px); min-width: 7px }

.damage { display: flex; color: var(--damage) }
.damage :global(svg) { stroke-width: 3.5 }

.legend {
  display: flex;
  flex-wrap: wrap;
  gap: 0.125rem 0.875rem;
  margin: 0;
  padding: 0;
  color: var(--muted-foreground);
  font-size: 0.75rem;
}

.legend li { display: flex; align-items: center; gap: 0.3125rem; margin: 0 }
.legend b { color: var(--foreground) }

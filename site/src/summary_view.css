.summary { --tone: var(--foreground) }
.is-warm { --tone: var(--warm) }
.is-cold { --tone: var(--cold) }

.summary > header { align-items: start }
hgroup { flex: 1 1 28rem; display: grid; gap: 0.125rem }
hgroup p { margin: 0; color: var(--muted-foreground) }
.source { font-size: 0.8125rem; font-weight: 600; overflow-wrap: anywhere }
.source button { margin-inline-start: 0.75rem; font: inherit }

#headline {
  color: var(--tone);
  font-size: clamp(1.375rem, 2.4vw, 2rem);
  line-height: 1.2;
  letter-spacing: -0.02em;
}

#decision {
  --judged: var(--unknown);
  display: flex;
  align-items: center;
  gap: 0.625rem;
  max-width: none;
  margin: 0.875rem 0 0;
  padding: 0.625rem 0.875rem;
  border: 2px solid var(--judged);
  border-radius: var(--radius);
  background: color-mix(in srgb, var(--judged) 10%, transparent);
  font-size: 1.0625rem;
  font-weight: 700;
  line-height: 1.3;
}

#decision :global(svg) { flex: none; color: var(--judged); font-size: 1.375rem }
#decision.over { --judged: var(--warm) }
#decision.possibly_over { --judged: var(--warning); border-style: dashed }
#decision.within { --judged: var(--cold) }
#stock-note { max-width: none; margin: 0.375rem 0 0; font-weight: 600 }

footer {
  display: flex;
  flex-wrap: wrap;
  align-items: center;
  gap: 0.75rem 1rem;
  margin: 0.875rem 0 0;
  padding-top: 0.875rem;
  border-top: 1px solid var(--border);
}

.figures { flex: 1 1 30rem; display: grid; grid-template-columns: repeat(4, auto); gap: 0.75rem 1rem; margin: 0 }
.share { display: flex; gap: 0.25rem }

dt { display: flex; align-items: center; gap: 0.375rem; color: var(--muted-foreground); font-size: 0.8125rem }
dd { margin: 0; font-size: 1.125rem; font-weight: 600; font-variant-numeric: tabular-nums }

.altered {
  display: flex;
  flex-wrap: wrap;
  gap: 0 0.75rem;
  max-width: none;
  margin: 0.75rem 0 0;
  padding: 0.5rem 0.75rem;
  border-radius: var(--radius);
  background: var(--warning-soft);
  color: var(--warning);
  font-weight: 600;
}

@media (max-width: 40rem) {
  .figures { grid-template-columns: 1fr 1fr }
  dd { font-size: 1rem }
}

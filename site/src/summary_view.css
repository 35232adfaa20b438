.summary { --tone: var(--foreground) }
.is-warm { --tone: var(--warm) }
.is-cold { --tone: var(--cold) }

.summary > header { align-items: start }
hgroup { flex: 1 1 20rem; display: grid; gap: 0.125rem }
hgroup p { margin: 0; color: var(--muted-foreground) }
.source { font-size: 0.8125rem; font-weight: 600; overflow-wrap: anywhere }
.source button { margin-inline-start: 0.75rem; font: inherit }

#headline {
  color: var(--tone);
  font-size: clamp(1.375rem, 2.4vw, 2rem);
  line-height: 1.2;
  letter-spacing: -0.02em;
}

.limit { display: grid; gap: 0.25rem; width: 10.5rem }
.limit label { font-size: 0.8125rem }
.stepper { display: flex; gap: 0.25rem }
.stepper input { flex: 1; width: 0; min-width: 0; text-align: center; font-weight: 600 }
.stepper button { flex: none }

footer {
  display: flex;
  flex-wrap: wrap;
  align-items: center;
  gap: 0.75rem 1rem;
  margin: 0.875rem 0 0;
  padding-top: 0.875rem;
  border-top: 1px solid var(--border);
}

.figures { flex: 1 1 30rem; display: grid; grid-template-columns: repeat(4, auto); gap: 0.75rem 1rem; margin: 0 }
.share { display: flex; gap: 0.25rem }

dt { display: flex; align-items: center; gap: 0.375rem; color: var(--muted-foreground); font-size: 0.8125rem }
dd { margin: 0; font-size: 1.125rem; font-weight: 600; font-variant-numeric: tabular-nums }

.altered {
  display: flex;
  flex-wrap: wrap;
  gap: 0 0.75rem;
  max-width: none;
  margin: 0.75rem 0 0;
  padding: 0.5rem 0.75rem;
  border-radius: var(--radius);
  background: var(--warning-soft);
  color: var(--warning);
  font-weight: 600;
}

@media (max-width: 40rem) {
  .figures { grid-template-columns: 1fr 1fr }
  dd { font-size: 1rem }
}

/* The height is steady, so that the dump below doesn't move under the pointer. */
.inspector { display: grid; align-content: start; gap: 0.625rem; min-height: 19.25rem }
.inspector > header { flex-wrap: nowrap; gap: 0.625rem }

/* This stands in for the freezer's own display. */
.display {
  flex: none;
  min-width: 7.25rem;
  padding: 0.375rem 0.625rem;
  border-radius: 8px;
  background: var(--night);
  color: var(--frost);
  font: 700 1.375rem/1.3 var(--mono);
  text-align: right;
  text-shadow: 0 0 0.6em color-mix(in srgb, currentColor 60%, transparent);
  white-space: pre;
}

.display.warm { color: #ff9d80 }
.display small { color: inherit; font: 600 0.75rem var(--font-sans) }

hgroup { flex: 1; min-width: 0 }
hgroup p { margin: 0; color: var(--muted-foreground); font-size: 0.8125rem }
.stepper { display: flex; gap: 0.25rem }

.fields { display: grid; gap: 0.1875rem; margin: 0; font-size: 0.8125rem }
.field { display: grid; grid-template-columns: 8.5rem 1fr; align-items: baseline }
.field.part-untrusted { grid-template-columns: 1fr; gap: 0.375rem }
dt { display: flex; align-items: baseline; justify-content: space-between; flex-direction: row-reverse; padding-right: 0.75rem; font: inherit }
dt span { color: var(--muted-foreground) }
.part-untrusted dt { justify-content: start; flex-direction: row; gap: 0.5rem }
dd { margin: 0; font-weight: 600 }

code {
  padding: 0.0625rem 0.3125rem;
  border: 0;
  border-radius: 4px;
  background: color-mix(in srgb, var(--part) 13%, transparent);
  color: var(--part);
  font: 600 0.8125rem var(--mono);
}

#working { max-width: none; margin: 0; padding-top: 0.625rem; border-top: 1px solid var(--border); font-size: 0.8125rem }
.actions { display: flex; flex-wrap: wrap; gap: 0.375rem }

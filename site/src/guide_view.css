.guide { width: 44rem; max-width: calc(100vw - 1.5rem) }
header { display: flex; align-items: center; justify-content: space-between }
h2, p, dl, dd, ul { max-width: none; margin: 0 }
h3 { margin: 1.25rem 0 0.5rem; font-size: 0.9375rem }
code { padding: 0; border: 0; background: none; color: var(--part); font: 700 1em var(--mono) }

.specimen { display: flex; flex-wrap: wrap; gap: 0.375rem; margin-top: 1rem; font-size: 0.75rem }
.specimen code { font-size: 1.5rem }

.specimen div {
  flex: auto;
  display: grid;
  padding: 0.5rem 0.75rem;
  border-radius: var(--radius);
  background: color-mix(in srgb, var(--part) 11%, transparent);
}

dl { display: grid; grid-template-columns: auto 1fr; align-items: baseline; gap: 0.25rem 1rem }
dt { display: flex; align-items: baseline; gap: 0.5rem; color: inherit; font-weight: 600 }
li + li { margin-top: 0.375rem }

.top-bar {
  display: flex;
  flex-wrap: wrap;
  align-items: center;
  gap: 0.5rem;
  padding: 0.625rem max(1rem, 50% - 47rem);
  background: var(--night);
}

h1 {
  display: flex;
  align-items: center;
  gap: 0.5rem;
  margin: 0 auto 0 0;
  color: white;
  font-size: 1.0625rem;
}

h1 :global(svg) { color: var(--frost) }

.help { color: white }
.help:hover { background: #ffffff22 }
.top-bar select { width: auto }

main {
  display: grid;
  grid-template-columns: minmax(0, 1fr) 26rem;
  align-items: start;
  gap: 1rem;
  max-width: 96rem;
  margin: 0 auto;
  padding: 1rem;
}

.findings { display: grid; grid-template-columns: minmax(0, 1fr); gap: 1rem; min-width: 0 }

/* The bytes stay in sight beside whatever is being read. */
.evidence {
  position: sticky;
  top: 1rem;
  grid-template-columns: minmax(0, 1fr);
  display: grid;
  grid-template-rows: auto minmax(10rem, 1fr);
  gap: 1rem;
  height: calc(100dvh - 5.5rem);
}

.pair { display: flex; flex-wrap: wrap; align-items: start; gap: 1rem }
.pair > :global(.tables) { flex: 99 1 38rem }
.pair > :global(.ring) { flex: 1 1 15rem }

/* In one column, the bytes come straight after the chart. */
@media (max-width: 68rem) {
  main { grid-template-columns: minmax(0, 1fr) }
  .findings { display: contents }
  .pair { order: 1 }

  .evidence {
    position: static;
    grid-template-columns: repeat(auto-fit, minmax(min(22rem, 100%), 1fr));
    grid-template-rows: none;
    height: auto;
  }

  .evidence > :global(.memory) { height: 20rem }
}

@media (max-width: 40rem) {
  main { gap: 0.625rem; padding: 0.625rem }
  .evidence, .pair { gap: 0.625rem }
  h1 { flex: 1 0 calc(100% - 4rem) }
  .top-bar select { flex: 1; min-width: 0 }
}

.top-bar {
  display: flex;
  flex-wrap: wrap;
  align-items: center;
  gap: 0.5rem;
  padding: 0.625rem max(1rem, 50% - 47rem);
  background: var(--night);
}

h1 {
  display: flex;
  align-items: center;
  gap: 0.5rem;
  margin: 0 auto 0 0;
  color: white;
  font-size: 1.0625rem;
}

h1 :global(svg) { color: var(--frost) }

.help { color: white }
.help:hover { background: #ffffff22 }
.top-bar select { width: auto }

main {
  display: grid;
  grid-template-columns: minmax(0, 1fr) 26rem;
  align-items: start;
  gap: 1rem;
  max-width: 96rem;
  margin: 0 auto;
  padding: 1rem;
}

.findings { display: grid; gap: 1rem; min-width: 0 }

/* The bytes stay in sight beside whatever is being read. */
.evidence {
  position: sticky;
  top: 1rem;
  display: grid;
  grid-template-rows: auto minmax(10rem, 1fr);
  gap: 1rem;
  height: calc(100dvh - 5.5rem);
}

.pair { display: flex; flex-wrap: wrap; align-items: start; gap: 1rem }
.pair > :global(.tables) { flex: 99 1 42rem }
.pair > :global(.ring) { flex: 1 1 15rem }

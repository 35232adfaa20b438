.paste { width: 46rem; max-width: calc(100vw - 1.5rem); --code-min-height: 10rem; --code-max-height: 45dvh }
form { display: grid; grid-template-columns: minmax(0, 1fr); gap: 0.75rem; max-width: none }
h2, p { margin: 0 }
.open-file { margin-right: auto }
.paste :global(.is-marked) { background: var(--destructive-soft); box-shadow: 0 2px var(--destructive) }

.memory { display: flex; flex-direction: column; min-height: 0; padding: 0.5rem 0 0; overflow: hidden }
.memory > header { padding: 0 0.5rem 0.5rem 1.25rem }

#memory {
  flex: 1;
  min-height: 0;
  overflow-y: auto;
  border-top: 1px solid var(--border);
  outline-offset: -2px;
  font-size: 0.75rem;
}

.line {
  position: relative;
  display: grid;
  grid-template-columns: auto auto minmax(0, 1fr) auto;
  align-items: center;
  gap: 0.625rem;
  height: 24px;
  padding: 0 0.875rem 0 1.25rem;
  white-space: pre;
  cursor: pointer;
}

.line:hover { background: var(--muted) }
.line.damaged { background: color-mix(in srgb, var(--damage) 9%, transparent); color: var(--damage) }
.line.erased { color: var(--muted-foreground) }
.line[aria-selected="true"] { background: var(--selected); box-shadow: inset 3px 0 var(--foreground) }

/* The sequence begins at this line, and goes round through the end of the memory. */
.line.oldest { border-top: 2px dashed var(--foreground) }
.line.oldest .title::before { content: "Oldest: "; color: var(--foreground); font-weight: 600 }

code { padding: 0; border: 0; background: none; color: inherit; font: 1em var(--mono) }
.address { color: var(--muted-foreground) }
.bytes { min-width: 23ch }
.bytes span { color: var(--part) }
.title { overflow: hidden; font-weight: 600; text-overflow: ellipsis }
.title.routine, .erased .title { color: var(--muted-foreground); font-weight: 400 }
.degrees { font-variant-numeric: tabular-nums }
.degrees.warm { color: var(--warm); font-weight: 600 }

@media (max-width: 40rem) {
  .line { gap: 0.5rem; padding-inline: 0.625rem }
}

@import "stet/look";

@palette { color: #1273b8; gray: cool }

:root {
  --radius: 8px;
  --mono: ui-monospace, "SF Mono", Menlo, Consolas, "DejaVu Sans Mono", monospace;

  /* The three states that time can be in. Unknown time is hatched too, so color isn't the only sign. */
  --cold: light-dark(#1679c0, #62b8f5);
  --warm: light-dark(#d0381a, #ff8562);
  --unknown: light-dark(#737d8c, #939eae);
  --hatching: repeating-linear-gradient(135deg, var(--unknown) 0 1.5px, transparent 1.5px 4px);

  --damage: light-dark(#b4237a, #f58ac6);
  --door: light-dark(#a86800, #f0b84d);
  --night: #0d2233;
  --frost: #a5e3ff;
}

html, body { background: light-dark(#edf2f7, #0b1117) }

.panel {
  min-width: 0;
  padding: 1rem 1.25rem;
  border: 1px solid var(--border);
  border-radius: 12px;
  background: var(--card);
}

.panel > header {
  display: flex;
  flex-wrap: wrap;
  align-items: center;
  justify-content: space-between;
  gap: 0.5rem 1rem;
}

.panel h2 { margin: 0; font-size: 1rem }

/* Each part of a record has one color, wherever its digits are shown. */
.part-kind { --part: light-dark(#6b3fc4, #bda4ff) }
.part-counter { --part: light-dark(#0f66a8, #7cc4f8) }
.part-clock { --part: light-dark(#0d7560, #5fd4b8) }
.part-value { --part: light-dark(#965400, #f2bb5c) }
.part-check { --part: var(--muted-foreground) }
.part-untrusted { --part: var(--damage) }

button.address { font-family: var(--mono) }

.swatch { display: inline-block; flex: none; width: 0.75rem; height: 0.75rem; border-radius: 3px }
.swatch.cold { background: var(--cold) }
.swatch.warm { background: var(--warm) }
.swatch.unknown { background: var(--hatching); box-shadow: inset 0 0 0 1px var(--unknown) }

@media (max-width: 40rem) {
  .panel { padding: 0.875rem }
}

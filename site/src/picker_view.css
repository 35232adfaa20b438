.picker { position: relative; grid-column: 2; border-radius: 2px; cursor: crosshair }

.cursor {
  position: absolute;
  inset-block: 0;
  width: 1px;
  background: var(--input);
  pointer-events: none;
}

.cursor.selected { background: var(--foreground) }

.cursor i {
  position: absolute;
  left: 50%;
  width: 11px;
  height: 11px;
  border: 2px solid var(--foreground);
  border-radius: 50%;
  background: var(--card);
  translate: -50% -50%;
}

.readout {
  position: absolute;
  top: 0.25rem;
  display: grid;
  padding: 0.25rem 0.5rem;
  border-radius: 6px;
  background: var(--foreground);
  color: var(--background);
  white-space: nowrap;
  pointer-events: none;
  translate: 0.5rem;
}

.readout.low { top: auto; bottom: 0.25rem }
.readout.flipped { translate: calc(-100% - 0.5rem) }
.readout b { font-size: 0.875rem }

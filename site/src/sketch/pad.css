.sketch-pad {
  display: grid;
  grid-template-columns: minmax(0, 1fr);
  gap: 0.5rem;
}

.tools {
  display: flex;
  align-items: center;
  gap: 0.5rem;
}

.end { margin-left: auto }

.stamps {
  display: grid;
  grid-template-columns: repeat(10, minmax(0, 1fr));
  gap: 3px;
}

.stamps button {
  min-width: 0;
  min-height: 0;
  height: auto;
  aspect-ratio: 1;
  padding: 2px;
  background: #f1ece4;
  color: var(--ink);
}

.stamps button[aria-pressed="true"] {
  background: #bfe5db;
  box-shadow: inset 0 0 0 2px var(--paper-accent);
}

.stamps svg {
  width: 100%;
  height: 100%;
}

.mirrored svg { scale: -1 1 }

.surface {
  position: relative;
  aspect-ratio: 1;
  border-radius: var(--radius);
  outline: 1px solid var(--rule);
  background: white;
  cursor: crosshair;
  touch-action: none;
  user-select: none;
}

.surface :global(*) { pointer-events: none }

.surface:focus-visible { outline: 2px solid var(--primary) }

.cursor {
  position: absolute;
  width: 14px;
  height: 14px;
  border: 2px solid var(--paper-accent);
  border-radius: 50%;
  box-shadow: 0 0 0 2px white;
  translate: -50% -50%;
}

.down { background: var(--paper-accent) }

.keys {
  position: absolute;
  inset: auto 0 0.25rem;
  background: rgb(255 255 255 / 0.8);
  color: var(--ink);
  text-align: center;
}

.surface:not(:focus-visible) .cursor,
.surface:not(:focus-visible) .keys { display: none }

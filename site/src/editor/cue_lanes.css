.lane {
  display: grid;
  grid-auto-columns: 104px;
  column-gap: 8px;
  width: max-content;
  margin-bottom: 6px;
  outline: none;
}

.lane > * { grid-row: 1 }

.vacant {
  display: grid;
  place-items: center;
  border: 1px dashed var(--border);
  border-radius: 8px;
  color: var(--muted-foreground);
  opacity: 0.7;
}

.vacant:hover {
  border-color: var(--cue-edge);
  opacity: 1;
}

.cue-bar {
  --face-size: 24px;

  position: relative;
  display: flex;
  min-width: 0;
  min-height: 36px;
  border-radius: 8px;
  background: var(--cue-fill);
  box-shadow: inset 0 0 0 1px var(--cue-edge);
}

.cue-name {
  display: flex;
  flex: 1;
  align-items: center;
  justify-content: center;
  gap: 2px;
  min-width: 0;
  color: var(--ink);
  font-size: 11px;
  font-weight: 600;
  line-height: 1.1;
  text-align: left;
  white-space: normal;
  overflow-wrap: anywhere;
}

.grip {
  position: relative;
  flex: none;
  width: 12px;
  border-radius: 8px 0 0 8px;
  background: linear-gradient(white, white) center / 2px 14px no-repeat, var(--cue-edge);
  cursor: ew-resize;
}

.grip[data-end="last"] {
  order: 1;
  border-radius: 0 8px 8px 0;
}

/* This makes a grip easier to catch than it looks. */
.grip::before {
  content: "";
  position: absolute;
  inset: -2px -4px;
}

@media (pointer: coarse) {
  .grip::before { inset: -3px -8px }
}

.open {
  display: flex;
  flex: 1;
  flex-direction: column;
  align-items: center;
  gap: 2px;
  padding: 0 0 4px;
  border-radius: 8px;
  color: inherit;
  white-space: normal;
}

.open:hover { background: #f3efe8 }

.picture {
  width: 88%;
  aspect-ratio: 1;
}

.unsketched {
  display: flex;
  flex-direction: column;
  align-items: center;
  justify-content: center;
  gap: 4px;
  border: 1px dashed var(--rule);
  border-radius: 8px;
  color: var(--faint-ink);
  font-size: 12px;
}

.label {
  font-size: 13px;
  font-weight: 700;
  line-height: 1.2;
  text-align: center;
  overflow-wrap: anywhere;
}

.learned {
  display: flex;
  align-items: center;
  justify-content: center;
  gap: 4px;
  height: 26px;
  border-radius: 7px;
  background: #ffedbd;
  color: var(--new-ink);
  font-size: 12px;
  font-weight: 600;
}

.learned[aria-pressed="true"] {
  background: #e0f2ec;
  color: #11604f;
}

.learned:hover { filter: brightness(0.95) }

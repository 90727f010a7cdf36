.editor {
  display: grid;
  grid-template-columns: minmax(0, 1fr);
  grid-auto-rows: max-content;
  gap: 1rem;
  padding: 1.25rem clamp(0.6rem, 2vw, 1.25rem) 2.5rem;
}

header {
  display: flex;
  align-items: center;
  gap: 0.5rem;
  padding-right: 0.8rem;
}

.title {
  flex: 1;
  min-width: 0;
  height: auto;
  padding: 0.25rem 0.5rem;
  font: 700 1.6rem var(--font-heading);
}

.title:not(:focus, :hover) {
  border-color: transparent;
  background: none;
  box-shadow: none;
}

.phrases {
  display: grid;
  grid-template-columns: minmax(0, 1fr);
  gap: 1rem;
}

.phrases > :global(.sortable-row) {
  position: relative;
  display: block;
  padding: 0.75rem;
  border-radius: 14px;
  box-shadow: 0 1px 3px rgb(60 40 10 / 0.07);
}

.phrases > :global(.sortable-row) > :global(.sortable-handle) {
  position: absolute;
  top: 0.75rem;
  left: 0.3rem;
}

.more-phrases {
  display: flex;
  flex-wrap: wrap;
  gap: 0.5rem;
}

.more-phrases > :global(button) {
  flex: 1 1 9rem;
  height: 3rem;
  border: 2px dashed var(--border);
  border-radius: 14px;
  background: none;
  color: var(--primary-text);
}

.more-phrases > :global(button:enabled:hover) { border-color: var(--primary) }

@media print {
  .editor { display: none }
}

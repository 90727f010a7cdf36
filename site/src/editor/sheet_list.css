.sheet-list {
  display: flex;
  align-items: start;
  gap: 0.5rem;
}

.sheets {
  flex: 1;
  gap: 0.4rem;
  min-width: 0;
  max-height: 7.2rem;
  overflow-y: auto;
}

.sheets > :global(.sortable-row) {
  gap: 0;
  max-width: 100%;
  min-height: 0;
  padding: 0;
  border-radius: 999px;
}

.sheets > :global(.sortable-row):has([aria-current]) {
  border-color: var(--primary);
  background: var(--primary);
  color: var(--primary-foreground);
}

.sheets :global(.sortable-handle) {
  margin-block: -0.4rem;
  color: inherit;
  opacity: 0.65;
  scale: 0.8;
}

.sheet-name {
  display: block;
  max-width: 14rem;
  min-height: 2rem;
  padding: 0 0.9rem 0 0;
  overflow: hidden;
  color: inherit;
  font-weight: 600;
  text-overflow: ellipsis;
  white-space: nowrap;
}

.sheet-list > button {
  height: 2.75rem;
  border-radius: 999px;
}

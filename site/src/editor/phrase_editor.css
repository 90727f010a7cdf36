.phrase {
  display: grid;
  grid-template-columns: minmax(0, 1fr);
  gap: 0.5rem;
}

header,
footer {
  display: flex;
  align-items: center;
  gap: 0.5rem;
}

header { padding-left: 1.6rem }

header input {
  flex: 1;
  min-width: 0;
  font-size: 1.05rem;
  font-weight: 600;
}

header input:not(:focus, :hover, :placeholder-shown) {
  border-color: transparent;
  background: none;
  box-shadow: none;
}

header input::placeholder { font-weight: 400 }

.phrase-number {
  display: grid;
  flex: none;
  place-items: center;
  width: 1.6rem;
  height: 1.6rem;
  border-radius: 50%;
  background: var(--primary);
  color: var(--primary-foreground);
  font-weight: 700;
}

footer { flex-wrap: wrap }

footer > :global(form) {
  display: flex;
  flex: 1 1 14rem;
  flex-direction: row;
  gap: 0.5rem;
}

footer > :global(form input) {
  flex: 1;
  min-width: 0;
}

.review-choice {
  display: flex;
  align-items: center;
  gap: 0.4rem;
}

.hint {
  margin: 0;
  padding: 1.5rem 1rem;
  border-radius: var(--radius);
  background: var(--muted);
  color: var(--muted-foreground);
  text-align: center;
}

/* The cards stay on one line here, so that a cue can be stretched along it. */
.track {
  overflow-x: auto;
  padding: 4px 4px 8px;
}

.cards {
  display: flex;
  flex-wrap: nowrap;
  align-items: stretch;
  gap: 8px;
  width: max-content;
}

.cards > :global(.sortable-row) {
  position: relative;
  display: flex;
  flex: none;
  align-items: stretch;
  width: 104px;
  padding: 0;
  border: 0;
  background: none;
}

.cards :global(.sortable-handle) {
  position: absolute;
  z-index: 1;
  top: -3px;
  left: -2px;
  scale: 0.8;
  color: var(--faint-ink);
}

.sign-card {
  display: flex;
  flex: 1;
  flex-direction: column;
  min-width: 0;
  padding: 24px 4px 4px;
  border: 1px solid var(--rule);
  border-radius: 10px;
  background: white;
  color: var(--ink);
}

.remove {
  position: absolute;
  top: 2px;
  right: 2px;
  display: grid;
  place-items: center;
  width: 24px;
  height: 24px;
  border-radius: 8px;
  color: var(--faint-ink);
}

.remove:hover {
  background: #fde3df;
  color: #b3261e;
}

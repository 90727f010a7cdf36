.top {
  position: sticky;
  top: 0;
  z-index: 10;
  display: flex;
  align-items: center;
  gap: 0.5rem 1.5rem;
  height: 3.5rem;
  padding: 0 1.25rem;
  border-bottom: 1px solid var(--border);
  background: var(--background);
}

h1 {
  display: flex;
  align-items: center;
  gap: 0.5rem;
  margin: 0;
  color: var(--primary-text);
  font-size: 1.15rem;
  white-space: nowrap;
}

.screens {
  align-self: stretch;
  border: 0;
  box-shadow: none;
}

@media (max-width: 46rem) {
  .top {
    gap: 0.75rem;
    padding: 0 0.75rem;
  }

  h1 span {
    position: absolute;
    clip-path: inset(50%);
  }
}

.actions {
  display: flex;
  gap: 0.15rem;
  margin-left: auto;
}

.trouble {
  position: fixed;
  inset: auto 0 0;
  z-index: 10;
  margin: 0;
  padding: 0.75rem 1.25rem;
  background: #a3261c;
  color: white;
  text-align: center;
}

.workbench {
  display: grid;
  margin: 0;
  padding: 0;
  grid-template-columns: minmax(0, 1fr);
}

/* With room for both, the editor and the preview sit side by side, and each scrolls by itself. */
@media screen and (min-width: 60rem) {
  .workbench {
    grid-template-columns: repeat(2, minmax(0, 1fr));
    height: calc(100dvh - 3.5rem);

    /* An auto row would be measured at each keystroke, which restyles every card in the preview. */
    grid-template-rows: minmax(0, 1fr);
  }

  .workbench > :global(*) {
    position: relative;
    overflow-y: auto;
  }
}

@media print {
  .top,
  .trouble { display: none }

  .workbench { display: block }
}

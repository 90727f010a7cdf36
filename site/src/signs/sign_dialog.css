.sign-dialog {
  width: min(47rem, 100vw - 1rem);
  max-width: none;
}

form {
  display: grid;
  grid-template-columns: minmax(0, 1fr);
  gap: 1.5rem;
  max-width: none;
}

@media (min-width: 44rem) {
  form { grid-template-columns: 400px minmax(0, 1fr) }

  form > :global(.sketch-pad) { grid-row: span 2 }
}

.details {
  display: flex;
  flex-direction: column;
  gap: 0.85rem;
}

.details > p { margin: 0 }

.details > small { margin-top: -0.5rem }

textarea { min-height: 6rem }

/* On a phone the form is taller than the screen, and Done has to stay in reach. */
footer {
  position: sticky;
  bottom: 0;
  display: flex;
  justify-content: end;
  margin-top: auto;
  pointer-events: none;
}

footer button { pointer-events: auto }

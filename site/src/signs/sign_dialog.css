.sign-dialog { width: min(47rem, 100vw - 1rem); max-width: none }

form {
  display: grid;
  grid-template-columns: minmax(0, 1fr);
  gap: 1.5rem;
  max-width: none;
}

@media (min-width: 44rem) {
  form { grid-template-columns: 400px minmax(0, 1fr) }
}

.details {
  display: flex;
  flex-direction: column;
  gap: 0.85rem;
}

.details > p { margin: 0 }

.details > small { margin-top: -0.5rem }

textarea { min-height: 6rem }

footer {
  display: flex;
  justify-content: end;
  margin-top: auto;
}

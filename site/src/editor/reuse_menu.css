:global(.reusable) {
  width: min(26rem, 100vw - 2rem);
  overflow-wrap: anywhere;
}

.source {
  display: block;
  padding: 0.6rem 0.5rem 0.2rem;
  color: var(--primary-text);
}

.choice {
  display: grid;
  gap: 0;
  height: auto;
  padding-block: 0.3rem;
  white-space: normal;
}

small { color: var(--muted-foreground) }

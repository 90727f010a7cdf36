.library {
  grid-column: 1 / -1;
  padding: 1.5rem max(1.25rem, 50% - 33rem) 4rem;
}

header {
  display: flex;
  flex-wrap: wrap;
  align-items: center;
  gap: 0.75rem;
  margin-bottom: 1.5rem;
}

hgroup { flex: 1 1 16rem }

h2 {
  margin: 0;
  font-size: 1.6rem;
}

.tally {
  display: flex;
  align-items: center;
  gap: 0.6rem;
}

progress { width: 9rem }

ul {
  display: grid;
  grid-template-columns: repeat(auto-fill, minmax(8.5rem, 1fr));
  gap: 1rem;
  margin: 0;
  padding: 0;
  outline: none;
  list-style: none;
}

li {
  display: flex;
  flex-direction: column;
  gap: 0.3rem;
  margin: 0;
  text-align: center;
  break-inside: avoid;
}

.entry {
  display: flex;
  flex: 1;
  flex-direction: column;
  padding: 8px 6px 6px;
  border: 1px solid var(--rule);
  border-radius: 12px;
  background: white;
  color: var(--ink);
}

small { color: var(--muted-foreground) }

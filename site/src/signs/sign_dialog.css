.details {
  display: flex;
  flex-direction: column;
  gap: 0.85rem;
}

.details > p { margin: 0 }

.details > small { margin-top: -0.5rem }

textarea { min-height: 6rem }

footer {
  display: flex;
  justify-content: end;
  margin-top: auto;
}

.options {
  display: flex;
  flex-basis: 100%;
  flex-wrap: wrap;
  gap: 0.5rem 0.75rem;
}

label {
  flex: 1 1 auto;
  gap: 0.15rem;
  font-size: 0.8rem;
}

small { flex-basis: 100% }

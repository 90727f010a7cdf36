.welcome {
  display: grid;
  gap: 0.5rem;
  padding: 0.9rem 1rem;
  border-radius: 14px;
  background: light-dark(#fff0c7, #352b14);
}

h2,
p { margin: 0 }

h2 { font-size: 1.1rem }

.fridge {
  background: linear-gradient(100deg, light-dark(#d3ebe3, #1d3531), light-dark(#b5dad0, #142724));
}

.controls {
  display: flex;
  flex-wrap: wrap;
  align-items: center;
  justify-content: space-between;
  gap: 0.6rem 1rem;
  padding: 0.75rem clamp(0.75rem, 2.5vw, 2.5rem);
  background: light-dark(rgb(255 255 255 / 0.5), rgb(0 0 0 / 0.25));
}

.kept-labels {
  flex-basis: 100%;
  font-weight: 600;
}

.door {
  display: grid;
  gap: 2rem;
  max-width: 54rem;
  margin-inline: auto;
  padding: 1.75rem clamp(0.75rem, 2.5vw, 2.5rem) 3rem;
}

.nothing-yet,
.all-left-off {
  display: grid;
  place-items: center;
  aspect-ratio: 1;
  margin: 0;
  padding: 2rem;
  border: 2px dashed light-dark(#6fa99b, #3f6b63);
  border-radius: 6px;
  font-size: 1.05rem;
  text-align: center;
}

@media screen {
  .door :global(.page) {
    position: relative;
    box-shadow: 0 1px 2px rgb(0 40 30 / 0.2), 0 10px 28px rgb(0 40 30 / 0.2);
  }

  /* This is the magnet. */
  .door :global(.page)::before {
    content: "";
    position: absolute;
    top: -0.7rem;
    left: calc(50% - 0.9rem);
    width: 1.8rem;
    height: 1.8rem;
    border-radius: 50%;
    background: radial-gradient(circle at 35% 30%, #ff9d85, #e4543a 60%, #bd3a24);
    box-shadow: 0 2px 4px rgb(0 0 0 / 0.35);
  }
}

@media print {
  .fridge { background: none }

  .controls,
  .all-left-off { display: none }

  .door {
    display: block;
    max-width: none;
    margin: 0;
    padding: 0;
  }
}

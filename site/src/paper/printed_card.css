.tile {
  display: flex;
  min-height: calc(var(--height) * var(--u));
  border-radius: calc(22 * var(--u));
  outline: max(1px, 3 * var(--u)) solid var(--rule);
  outline-offset: min(-1px, -3 * var(--u));
}

.front {
  display: flex;
  flex-direction: column;
  align-items: center;
  width: calc(var(--face) * var(--u));
  padding: calc(15 * var(--u));
}

.picture {
  width: calc(var(--picture) * var(--u));
  height: calc(var(--picture) * var(--u));
  margin-block: auto;
}

.gloss {
  font-size: calc(var(--label-size) * var(--u));
  font-weight: 700;
  line-height: calc((var(--label-size) + 6) * var(--u));
  text-align: center;
}

.gap {
  position: relative;
  width: 90%;
  height: calc((var(--label-size) + 6) * var(--u));
  border-bottom: 1px solid var(--ink);
}

.empty-card { outline: max(1px, 4 * var(--u)) dashed var(--paper-accent) }

.reminder {
  outline: max(1px, 6 * var(--u)) solid var(--new-edge);
  outline-offset: min(-1px, -6 * var(--u));
}

.help {
  display: flex;
  flex-direction: column;
  width: calc(var(--note) * var(--u));
  padding: calc(20 * var(--u));
  border-radius: 0 calc(22 * var(--u)) calc(22 * var(--u)) 0;
  background: var(--new-paper);
}

.tag {
  height: calc(40 * var(--u));
  color: var(--new-ink);
  font-size: calc(23 * var(--u));
  font-weight: 700;
  letter-spacing: 0.08em;
  text-transform: uppercase;
}

p {
  margin: 0;
  font-size: calc(var(--note-size) * var(--u));
  line-height: calc((var(--note-size) + 6) * var(--u));
  text-wrap: wrap;
}

.ruled {
  flex: 1;
  background: linear-gradient(to top, var(--new-edge) max(1px, 2 * var(--u)), transparent 0) top / 100%
    calc(60 * var(--u)) round;
  opacity: 0.6;
}

.line { break-inside: avoid }

.goes-on { padding-top: calc(25 * var(--u)) }

h3 {
  display: flex;
  gap: calc(20 * var(--u));
  margin: 0;
  padding: calc(50 * var(--u)) 0 calc(18 * var(--u));
  color: inherit;
  font-family: inherit;
  font-size: calc(42 * var(--u));
  font-weight: 700;
  line-height: calc(52 * var(--u));
  text-wrap: wrap;
}

.count {
  flex: none;
  min-width: calc(52 * var(--u));
  height: calc(52 * var(--u));
  border-radius: calc(26 * var(--u));
  background: var(--paper-accent);
  color: white;
  font-size: calc(30 * var(--u));
  text-align: center;
}

/* The review strip is set apart, so that nobody reads it as a phrase. */
.strip h3 {
  margin-top: calc(50 * var(--u));
  padding-top: calc(25 * var(--u));
  background: repeating-linear-gradient(90deg, var(--rule) 0 1%, transparent 0 2%) top / 100%
    max(1px, 4 * var(--u)) no-repeat;
  color: var(--paper-accent);
}

h3 small {
  color: var(--faint-ink);
  font-size: calc(28 * var(--u));
  font-weight: 400;
}

/* Where a review phrase is from goes beneath its translation. */
h3:has(.credit) {
  display: grid;
  grid-template-columns: auto minmax(0, 1fr);
  row-gap: 0;
}

.credit {
  grid-column: 2;
  line-height: calc(34 * var(--u));
}

.layers {
  display: grid;
  grid-auto-columns: max-content;
  column-gap: calc(20 * var(--u));
}

.slot {
  position: relative;
  display: flex;
}

.gap {
  position: relative;
  flex: 1;
  height: calc(48 * var(--u));
  border-bottom: 1px solid var(--ink);
}

.gap-switch {
  position: absolute;
  inset: 0;
  height: auto;
  border-radius: calc(22 * var(--u));
}

.gap-switch:hover { background: rgb(91 72 176 / 0.1) }

@media print {
  .gap-switch { display: none }
}

.meaning {
  width: calc(var(--face) * var(--u));
  margin: 0;
  padding-top: calc(8 * var(--u));
  color: var(--faint-ink);
  font-style: italic;
  text-align: center;
  text-wrap: wrap;
}

/* It holds the bars above it in their lanes. */
.empty-lane {
  grid-column: 1;
  height: calc(74 * var(--u));
}

.bar {
  --face-size: calc(52 * var(--u));
  --left-point: 0px;
  --right-point: 0px;

  display: flex;
  align-items: center;
  justify-content: center;
  gap: calc(4 * var(--u));
  contain: inline-size; /* Only the cards decide how wide the columns are. */
  min-height: calc(64 * var(--u));
  margin-bottom: calc(10 * var(--u));
  padding: calc(4 * var(--u)) calc(14 * var(--u));
  border-radius: calc(16 * var(--u));
  background:
    linear-gradient(to right, var(--cue-edge) var(--left-point), transparent 0),
    linear-gradient(to left, var(--cue-edge) var(--right-point), transparent 0),
    var(--cue-fill);
  box-shadow: inset 0 0 0 max(1px, 4 * var(--u)) var(--cue-edge);
  font-size: calc(26 * var(--u));
  font-weight: 700;
  line-height: calc(28 * var(--u));
  clip-path: polygon(
    var(--left-point) 0,
    calc(100% - var(--right-point)) 0,
    100% 50%,
    calc(100% - var(--right-point)) 100%,
    var(--left-point) 100%,
    0 50%
  );
}

.bar:not([data-face]) {
  --cue-fill: white;
  --cue-edge: var(--paper-accent);
}

.bar .gap { height: calc(36 * var(--u)) }

.blank-face {
  width: calc(44 * var(--u));
  height: calc(44 * var(--u));
  margin-inline: calc(6 * var(--u));
  border: 1px solid var(--ink);
  border-radius: 50%;
}

/* An end where the cue carries on is an arrowhead. */
.open-before { --left-point: calc(18 * var(--u)) }
.open-after { --right-point: calc(18 * var(--u)) }

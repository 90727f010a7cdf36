/* Lengths on paper are multiples of --u, which is a tenth of a millimeter when it's printed. The
   numbers here are the ones that rules/measures.stet allows for. */
.page { container-type: inline-size }

.printed {
  --u: calc(100cqw / 2100);

  display: flex;
  flex-direction: column;
  box-sizing: content-box;
  width: calc(1860 * var(--u));
  min-height: calc(2540 * var(--u));
  padding: calc(120 * var(--u));
  background: white;
  color: var(--ink);
  color-scheme: light;
  font: calc(28 * var(--u)) / calc(34 * var(--u)) Arial, Helvetica, "Liberation Sans", sans-serif;
  overflow-wrap: anywhere;
  print-color-adjust: exact;
  text-rendering: geometricPrecision;
}

header {
  display: flex;
  align-items: baseline;
  justify-content: space-between;
  padding-bottom: calc(20 * var(--u));
  box-shadow: inset 0 calc(-6 * var(--u)) var(--paper-accent);
}

h2 {
  width: calc(1460 * var(--u));
  margin: 0;
  color: inherit;
  font-family: inherit;
  font-size: calc(70 * var(--u));
  font-weight: 700;
  line-height: calc(80 * var(--u));
  text-wrap: wrap;
}

.practice { --paper-accent: #5b48b0 }

.version {
  color: var(--paper-accent);
  font-weight: 700;
  letter-spacing: 0.08em;
  text-transform: uppercase;
  white-space: nowrap;
}

footer {
  display: flex;
  justify-content: space-between;
  margin-top: auto;
  padding-top: calc(36 * var(--u));
  color: var(--faint-ink);
}

@media print {
  .page { container-type: normal }

  .page + .page { break-before: page }

  .printed {
    --u: 0.1mm;

    margin-inline: auto;
    padding: 0;
  }
}

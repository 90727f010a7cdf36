.drawing {
  display: block;
  width: 100%;
  height: 100%;
  fill: none;
  stroke-linecap: round;
  stroke-linejoin: round;
}

.backdrop {
  stroke: var(--rule);
  stroke-width: 5;
}

.pen {
  stroke: var(--ink);
  stroke-width: 6;
}

.arrow {
  stroke: var(--motion);
  stroke-width: 9;
}

.head { fill: var(--motion) }

.drawing {
  display: block;
  width: 100%;
  height: 100%;
  fill: none;
  stroke-linecap: round;
  stroke-linejoin: round;
}

.backdrop {
  stroke: var(--rule);
  stroke-width: 5;
}

.pen {
  stroke: var(--ink);
  stroke-width: 6;
}

.arrow {
  stroke: #d8401f;
  stroke-width: 9;
}

.head { fill: #d8401f }

path {
  fill: none;
  stroke-linecap: round;
  stroke-linejoin: round;
}

.ink {
  stroke: var(--ink);
  stroke-width: 24;
}

.paper {
  stroke: white;
  stroke-width: 13.5;
}

.palm { fill: white }

.face {
  flex: none;
  width: var(--face-size, 28px);
  height: var(--face-size, 28px);
  fill: none;
  stroke: var(--ink);
  stroke-linecap: round;
  stroke-linejoin: round;
  stroke-width: 1.5;
}

circle { fill: white }

.motion {
  stroke: var(--motion);
  stroke-width: 1.8;
}

.drawing {
  display: block;
  width: 100%;
  background: var(--paper);
  fill: none;
  stroke: var(--ink);
  stroke-linejoin: round;
}

p {
  margin: 0;
}

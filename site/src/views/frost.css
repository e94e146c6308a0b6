circle {
  fill: rgb(90 180 240 / 0.11);
  stroke: var(--frost);
  stroke-dasharray: 4 26;
  stroke-linecap: round;
  stroke-width: 14;
}

circle.draft {
  stroke-dasharray: none;
}

button.icy {
  border-color: var(--frost);
  background: rgb(43 143 208 / 0.22);
  color: #cdebff;
}

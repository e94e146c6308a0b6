circle {
  fill: rgb(90 180 240 / 0.16);
  stroke: var(--frost);
  stroke-width: 10;
}

circle.draft {
  stroke-dasharray: 40 30;
}

button.icy {
  border-color: var(--frost);
  background: rgb(43 143 208 / 0.22);
  color: #cdebff;
}

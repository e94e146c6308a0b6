.drawing {
  display: block;
  width: 100%;
  fill: none;
  stroke: var(--ink);
  stroke-linejoin: round;
}

p {
  margin: 0;
}

.icy {
  background: rgb(43 143 208 / 0.22);
  color: #cdebff;
}

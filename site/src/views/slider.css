.slider {
  display: grid;
  grid-template-columns: var(--label-width, 4.2rem) minmax(0, 1fr) auto;
  align-items: center;
  gap: 8px;
  font-weight: 400;
}

.reading {
  min-width: var(--reading-width, 2.1rem);
  color: var(--muted-foreground);
  font-variant-numeric: tabular-nums;
  text-align: end;
}

.slider > * {
  grid-column: auto;
}

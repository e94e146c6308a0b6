.controls {
  display: grid;
  gap: 10px;
  padding: 0;
}

.smiles {
  display: grid;
  grid-template-columns: repeat(3, 1fr);
  gap: 6px;
}

.smiles button {
  display: grid;
  justify-items: center;
  gap: 0;
  padding: 5px 0;
  border: 1px solid var(--border);
  border-radius: var(--radius);
  font-size: 0.8rem;
}

.smiles button:hover {
  border-color: var(--muted-foreground);
}

.smiles button[aria-pressed="true"] {
  border-color: var(--lamp);
  color: var(--lamp);
}

.smiles svg {
  width: 34px;
  height: 22px;
  fill: none;
  stroke: currentColor;
  stroke-linejoin: round;
  stroke-linecap: round;
  stroke-width: 1.5;
}

.progress {
  display: grid;
  gap: 6px;
  text-align: center;
}

ol {
  display: grid;
  grid-template-columns: repeat(4, 1fr);
  gap: 6px;
  margin: 0;
  padding: 0;
  list-style: none;
}

li {
  margin: 0;
  padding-top: 5px;
  border-top: 3px solid var(--border);
  color: var(--muted-foreground);
  font-size: 0.72rem;
  letter-spacing: 0.1em;
  text-transform: uppercase;
  transition: border-color 0.3s;
}

li.done {
  border-color: #a07a3c;
}

li[aria-current="step"] {
  border-color: var(--lamp);
  color: var(--lamp);
}

p {
  font-variant-numeric: tabular-nums;
}

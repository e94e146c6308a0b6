.panel {
  --label-width: 5.6rem;
  --reading-width: 5.2rem;
}

.figures {
  display: grid;
  grid-template-columns: 1fr 1fr;
  gap: 8px;
  margin: 0;
  padding-top: 12px;
  border-top: 1px solid var(--border);
}

.figures div {
  display: block;
}

dt {
  color: var(--muted-foreground);
  font-size: 0.8rem;
}

dd {
  margin: 0;
  font-family: var(--font-heading);
  font-size: 1.25rem;
}

.time {
  grid-column: 1 / -1;
}

.time dd {
  color: var(--lamp);
  font-size: 2rem;
  line-height: 1.2;
}

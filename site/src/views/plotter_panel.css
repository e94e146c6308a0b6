.panel {
  --label-width: 5.6rem;
  --reading-width: 5.2rem;
}

/* The playback's button is beside the last figures, since a short window has no row to spare. */
.results {
  display: grid;
  grid-template-columns: 1fr 1fr calc(50% - 3px);
  gap: 8px 6px;
  padding-top: 12px;
  border-top: 1px solid var(--border);
}

.figures {
  grid-area: 1 / 1 / 3 / -1;
  display: grid;
  grid-template: subgrid / subgrid;
  gap: inherit;
  margin: 0;
}

.watch {
  grid-area: 2 / 3;
  align-self: end;
  padding-inline: 4px;
}

.figures div {
  display: block;
}

dt {
  color: var(--muted-foreground);
  font-size: 0.8rem;
}

dd {
  margin: 0;
  font-family: var(--font-heading);
  font-size: 1.25rem;
}

.time {
  grid-column: 1 / -1;
}

.time dd {
  color: var(--lamp);
  font-size: 2rem;
  line-height: 1.2;
}

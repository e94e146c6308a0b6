dialog.comparison {
  width: fit-content;
  max-width: calc(100% - 24px);
  max-height: calc(100dvh - 24px);
  padding: 12px 20px 16px;
}

.title {
  display: flex;
  flex-wrap: wrap;
  align-items: center;
  gap: 4px 8px;
}

h2 {
  flex: 1;
  font-size: 1.2rem;
}

h2,
h3 {
  margin: 0;
  font-weight: 400;
}

h3 {
  font-size: 1rem;
}

/* The pictures are as large as the window's height allows, with their captions. */
.pair-of-takes {
  display: grid;
  grid-template-columns: repeat(2, minmax(0, max(14rem, (100dvh - 190px) * 22 / 27))) auto;
  gap: 16px;
}

.compared,
.differences {
  display: grid;
  align-content: start;
  gap: 8px;
}

.caption {
  display: grid;
  grid-template-columns: 1fr auto;
  align-items: center;
  gap: 2px 8px;
}

.caption .title {
  grid-column: 1 / -1;
  min-height: 1.6rem;
}

.large-picture {
  width: 100%;
  aspect-ratio: 22 / 27;
}

.large-picture :global(.zoomable-frame) {
  border-radius: 3px;
  background: var(--paper);
}

.large-picture :global(.zoomable-buttons) {
  inset-block: 0.5rem auto;
}

.large-picture :global(.zoomable-buttons > button) {
  background: #ebe3d2;
  color: var(--ink);
}

button[aria-pressed="true"] {
  box-shadow: inset 0 0 0 1px var(--lamp);
  color: var(--lamp);
}

/* It lies over the small picture, so that the buttons don't move. */
.picking-note {
  position: absolute;
  inset: 6px 6px auto;
}

.picking-note p {
  margin: 0;
  padding: 6px 8px;
  border-radius: 3px;
  background: var(--ink);
  color: var(--lamp);
}

@media (max-width: 1000px) {
  .pair-of-takes {
    grid-template-columns: repeat(2, minmax(0, max(14rem, (100dvh - 190px) * 22 / 27)));
  }

  .differences {
    grid-column: 1 / -1;
  }
}

@media (max-width: 720px) {
  dialog.comparison {
    width: 100%;
    padding-inline: 12px;
  }

  .pair-of-takes {
    grid-template-columns: minmax(0, 1fr);
  }

  /* Both pictures are on screen at once. */
  .large-picture {
    max-height: max(14rem, (100dvh - 250px) / 2);
  }
}

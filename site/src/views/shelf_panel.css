.shelf {
  grid-area: shelf;
  scroll-margin: 16px;
}

.takes {
  display: grid;
  grid-template-columns: repeat(auto-fill, minmax(min(11rem, 45%), 1fr));
  gap: 20px 14px;
  margin: 0;
  padding: 0;
  list-style: none;
}

.take {
  position: relative;
  display: flex;
  flex-direction: column;
  gap: 6px;
  margin: 0;
}

.title,
.buttons {
  display: flex;
  flex-wrap: wrap;
  align-items: center;
  gap: 6px;
}

.title {
  justify-content: space-between;
  min-height: 1.6rem;
}

.buttons {
  gap: 4px;
  margin-top: auto;
}

.buttons :global(button) {
  padding-inline: 7px;
}

h3 {
  margin: 0;
  font-size: 1rem;
  font-weight: 400;
  overflow-wrap: anywhere;
}

/* Each picture has a layer of its own, so that its thousands of strokes are painted only once. */
.small-picture {
  order: -1;
  overflow: hidden;
  aspect-ratio: 22 / 27;
  border-radius: 3px;
  will-change: transform;
}

.damaged {
  display: grid;
  place-content: center;
  justify-items: center;
  gap: 6px;
  border: 1px dashed var(--muted-foreground);
  color: var(--muted-foreground);
}

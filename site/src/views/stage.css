.stage {
  position: relative;
  overflow: hidden;
  border-radius: 10px;
  background: #2a231e;
  cursor: grab;
  touch-action: none;
  user-select: none;
}

.stage.held {
  cursor: grabbing;
}

/* The blur hides the steps between the washes. */
.stage :global(.clay) {
  position: relative;
  display: block;
  width: 70%;
  margin: 3% auto 0;
  filter: blur(0.45px);
  mask-image: linear-gradient(to right, transparent, #000 9%, #000 91%, transparent);
}

.glow,
.lamp {
  position: absolute;
  aspect-ratio: 1;
  border-radius: 50%;
  translate: -50% -50%;
}

.glow {
  width: 150%;
  background: radial-gradient(closest-side, rgb(255 205 120 / 0.42), rgb(255 205 120 / 0.1) 50%, transparent);
}

.lamp {
  display: grid;
  place-items: center;
  width: 34px;
  background: var(--lamp);
  box-shadow: 0 0 18px 4px rgb(255 217 138 / 0.6);
  color: #4a3208;
}

.caption {
  display: flex;
  align-items: center;
  justify-content: space-between;
  margin-block: -6px -8px;
}

/* On a phone the controls come first, so that they're on screen together with the sheet. */
@media (max-width: 720px) {
  .stage,
  .caption {
    order: 1;
  }
}

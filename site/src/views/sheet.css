.sheet {
  border-radius: 3px;
  background: var(--paper);
  box-shadow: 0 18px 50px rgb(0 0 0 / 0.55);
}

.sheet :global(.zoomable-frame) {
  border-radius: 3px;
  background: none;
}

svg {
  display: block;
  width: 100%;
}

.paper {
  fill: var(--paper);
  stroke: none;
}

path {
  fill: none;
  stroke: var(--ink);
  stroke-linecap: round;
  stroke-linejoin: round;
}

.points {
  stroke-width: 13;
}

.crossed {
  stroke: var(--snag);
  stroke-width: 15;
}

.circling {
  cursor: crosshair;
  touch-action: none;
}

/* The top corners of the sheet are always bare, so the buttons hide nothing there. */
.sheet :global(.zoomable-buttons) {
  inset-block: 0.5rem auto;
}

.sheet :global(.zoomable-buttons > button) {
  background: #ebe3d2;
  color: var(--ink);
}

.faint {
  stroke: #e4ddcf;
}

.pen {
  fill: var(--snag);
  stroke: var(--paper);
  stroke-width: 12;
}

/* In two columns, Open brings the sheet to where it stays beside the controls, if there's room. */
@media (min-width: 721px) and (max-width: 1180px) and (min-height: 440px) {
  .sheet {
    scroll-margin-top: 20px;
  }
}
